// The text of files in /proc, for tests.

// Returns a process's status file. The sizes are in MiB.
pub fn status(parent: Int, anonymous: Int, file_pages: Int = 3, swapped: Int = 0) -> Text {
  [
    "Name:\tworker",
    "PPid:\t{parent}",
    "VmPeak:\t  900000 kB",
    "VmHWM:\t  {(anonymous + file_pages) * 1024} kB",
    "RssAnon:\t  {anonymous * 1024} kB",
    "RssFile:\t  {file_pages * 1024} kB",
    "RssShmem:\t  0 kB",
    "VmSwap:\t  {swapped * 1024} kB\n",
  ].join("\n")
}

pub fn rollup(share: Int) -> Text {
  "0-f [rollup]\nPss_Anon:  {share * 1024} kB\nPss_Shmem:  0 kB\nSwapPss:  0 kB\n"
}
