// The text of files in /proc, for tests.

// Returns a process's status file. The sizes are in MiB.
pub fn status(parent: Int, anonymous: Int, file_pages: Int = 3, swapped: Int = 0) -> Text {
  [
    "Name:\tworker",
    "PPid:\t{parent}",
    "VmPeak:\t  900000 kB",
    "VmHWM:\t  {(anonymous + file_pages) * 1024} kB",
    "RssAnon:\t  {anonymous * 1024} kB",
    "RssFile:\t  {file_pages * 1024} kB",
    "RssShmem:\t  0 kB",
    "VmSwap:\t  {swapped * 1024} kB\n",
  ].join("\n")
}

// Returns the status file of a thread that has exited.
pub fn exited(parent: Int) -> Text { "Name:\tzombie\nPPid:\t{parent}\n" }

// `others` is the part of the process's anonymous memory that counts as other processes'.
pub fn rollup(share: Int, others: Int = 0) -> Text {
  [
    "0-f [rollup]",
    "Pss_Anon:  {share * 1024} kB",
    "Pss_Shmem:  0 kB",
    "Anonymous:  {(share + others) * 1024} kB",
    "SwapPss:  0 kB\n",
  ].join("\n")
}

// Returns a process's stat file. Its name is one that could be mistaken for more fields.
pub fn stat(parent: Int, group: Int, started: Int, state: Str = "S", threads: Int = 1) -> Text {
  "7 (a) Z 1 (b) {state} {parent} {group} 5 0 -1 0 0 0 0 0 0 0 0 0 20 0 {threads} 0 {started} 9\n"
}
