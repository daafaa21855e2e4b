import system { FakeDisk }
import ./helpers { new_tables }
import ./signature { surroundings }

with Fs, Disk, FileInfo, FileControl = FakeDisk.new()

test "a group's links follow its signature, and it goes when its last member leaves" {
  var tables = new_tables()
  [form, menu, button] =
    ["form", "menu", "button"].map(name => create(edit tables, :of_type(name))) else panic("three")
  in_form = Signature.surrounded(surroundings(1, button, [form, form]))
  in_menu = Signature.surrounded(surroundings(1, button, [menu]))
  (ok, cancel) = (Element { id: 100 }, Element { id: 101 })

  group = create(edit tables, in_form)
  join(edit tables, 1, group, [ok, cancel])
  expect find(edit tables, in_form) == group and below(edit tables, form, button) == [group]
  expect types(edit tables) == [form, menu, button]
  expect size(edit tables, group) == 2 and group_of(edit tables, 1, ok) == group

  redefine(edit tables, group, in_menu)
  expect find(edit tables, in_form) is none and below(edit tables, form, button).is_empty()
  expect find(edit tables, in_menu) == group and below(edit tables, menu, button) == [group]

  leave(edit tables, 1, group, [ok])
  expect members(edit tables, group) == [cancel] and placement(edit tables, 1, ok) is none

  leave(edit tables, 1, group, [cancel])
  expect all(edit tables) == [form, menu, button] and below(edit tables, menu, button).is_empty()
}
