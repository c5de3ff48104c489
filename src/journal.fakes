// A test that says `with journal` gets an empty disk to keep its review on. A whole file can say it
// only if none of its tests runs on a simulated machine, which has its own.
import system { FakeDisk }

with Fs, Disk, FileInfo, FileControl = FakeDisk.new()
