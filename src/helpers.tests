// Helpers that several modules' tests share.
import ./page_file
import ./pager
import ./tables { Tables }
import ./tree { Tree }

pub fn new_tables() -> Tables {
  page_file.create("store")
  Tables.new(Tree.new(pager.create(page_file.open("store", :write))))
}
