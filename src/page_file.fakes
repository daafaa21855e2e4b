// An empty disk for a test that says `with page_file`. A file in which other tests run
// `with scenarios` needs this, since those bring their own disk and rule out one for the whole
// file.
import system { FakeDisk }

with Fs, Disk, FileInfo, FileControl = FakeDisk.new()
