import system { FakeDisk }
import ./helpers { new_tables }

with Fs, Disk, FileInfo, FileControl = FakeDisk.new()

test "a link is seen from both ends, and only counts once" {
  var tables = new_tables()
  form = add(edit tables, "form")
  button = add(edit tables, "button")
  expect find(edit tables, "button") == button and name(edit tables, form) == "form"

  expect link(edit tables, form, button) and not link(edit tables, form, button)
  expect children(edit tables, form) == [button] and parents(edit tables, button) == [form]
  expect links(edit tables) == [Link { parent: form, child: button }]
  expect not unlink(edit tables, button, form) and unlink(edit tables, form, button)
  expect children(edit tables, form).is_empty() and parents(edit tables, button).is_empty()
}

test "removing an element removes its links, even one to itself" {
  var tables = new_tables()
  a = add(edit tables, "a")
  b = add(edit tables, "b")
  for (parent, child) in [(a, b), (b, a), (a, a), (b, b)] { _ = link(edit tables, parent, child) }

  remove(edit tables, a)
  expect find(edit tables, "a") is none and elements(edit tables) == [b]
  expect children(edit tables, b) == [b] and parents(edit tables, b) == [b]
  expect tables.row_count(:children) == 1 and tables.row_count(:parents) == 1
}
