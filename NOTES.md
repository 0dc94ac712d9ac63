# Notes

## Open questions about the spec
- When are two lost lines the same line, for `--lost`? For now, when they'd be printed as the same bytes. So a line that's in the list twice is printed once, even if one loop lost both. And an invoice is printed twice if one loop lost it from the list and another from a pipe that changed it, as `cut` or `tr -d '\r'` does.

## Rules that must always hold
1. Processes that opened the list separately are never treated as sharing a position.
2. Every byte that the position passed is assigned to one reader, or marked uncertain.
3. Nobody is named as the thief for merely holding the list open.
4. A line is only called lost if a thief took some of it, and no such line is left out.
5. A script that keeps to its folder changes none of my real files.
6. A script that itself read lines from under the loop is never listed among those that only held the list.
7. The loop's own bytes and a thief's are never added into one row, and the rows add up to the list's size.
8. There's no all-clear when only plain commands, such as `cat` or `sort`, read the list.
9. There's no all-clear when two programs took bytes from one opening.
10. A script that reaches its folder through an inherited variable that names it changes none of my real files.
11. Every byte that's read from a followed pipe is assigned to one reader or marked uncertain, and two pipes are never treated as one. Only bytes that both enter and leave it unseen may stay uncounted.
12. Following a pipe never changes what goes through it, or keeps the script from ending.
13. Following pipes never changes who is named for an opening of the list, or its lost lines.
14. `--lost` changes neither the report's words nor the exit code.
15. With `--lost`, standard output has the lines that the report calls probably lost, in its order, and nothing else. No line is there twice.

Rules 3, 4, 6, 7 and 9 hold for a followed pipe as for an opening. Its size is what was read from it.

## Other rules
- One run of a script appears once in "Started by", even if it replaces itself with a shell, as in `exec bash "$0"`.
- The steps that only launched a script aren't in "Started by", or among those that held the list. They're what its #! line runs until the script's file is first read, such as `env` or a pyenv shim and its helpers. A command that's written out, as in `timeout 60 ./send.sh`, is listed.
- A script that replaces itself with a command that's given the script's own file, as in `exec perl -x "$0"`, isn't listed among those that held the list, unless that's a plain command.
- If some of an opening's bytes are uncertain, nobody who tried to read it is listed among those that only held it.
- A link is called by its own name, and not its target's.
- For an all-clear, the script that was given is the first command, with any steps that launch it. In `timeout 60 ./monthly.sh`, that's `timeout`. A program has started another command if it or a subshell of it ran one, with or without `exec`. A subshell alone isn't one, and a seek isn't a try at reading. A plain command or a fork of one never counts as a loop, even if it starts a helper, as `sort --compress-program` does.
- Bytes that a reader seeks back over, just after it took them, are given back, as with bash and `head`. Any other bytes that the position moves back over are uncertain.
- Seeking forward takes bytes, as reading does. Linux's counter leaves out seeks and splices, so those are confirmed by the call's result. A seek to a fixed place takes all that it passes, even if a private process read some of it during that call. Asking where the position is takes nothing.
- A command that reads after the loop's last read isn't a thief, as in `{ read header; sort; } < list`, or when the loop breaks off. The report points it out. Nor is one that reads before a loop that didn't start it, as in `sh prepare.sh; sh loop.sh`.
- An opening that was handed on doesn't change the report on a run that has a thief or an uncertain byte, was stopped, or in which nobody tried to read.
- A command that skips a header before the loop, as in `{ head -n 1; while read …; } < list`, is named, since the loop never sees that line.
- A reader's unbroken stretch of bytes is judged as one. It's all stolen if the loop came back for more after it began.
- A script comes back for more if a subshell of it does, as in `while line=$(next)`, or if it does so after `exec "$0"`.
- A second `read` by the loop's own process isn't a theft, but one in a subshell of it is. The subshell is then named, and its script may be listed as only holding the list.
- The advice is about the descriptor by which the loop's command got the list, even if the thief reads a copy of it, as `ssh` does.
- Calls on a shared position are made to take turns, which may change how a race comes out. Nobody waits behind a `splice` or `sendfile`, and what overlaps one is uncertain.
- What a private or 32-bit process reads is uncertain. Under tracing, `sudo` gains no rights, and the script can't run a debugger of its own.
- A thread that has unshared its descriptors is only followed on an opening that its process has too.
- A line is shown as it stood when its opening was first read. That's so even if the script rewrites it in place meanwhile. The list may be renamed, or saved again under its name. A copy or a hard link under another name isn't tracked, and nor is a list that's saved again and then renamed.
- The list may be a link to a file elsewhere, but it's refused if it's in a linked folder that's outside this one.
- The run lasts until the script's background jobs have ended too.
- The copy is made in `$TMPDIR` or /tmp, and removed afterward, even if the script made parts of it read-only. Sockets, devices, unreadable files, broken links and links to a folder above are left out, with a warning. A link to a device in /dev is kept, and so is one to a descriptor, such as /dev/stdout. /dev/shm is copied like any other folder.
- An argument that's the full path of something in the folder is pointed at the copy, even if it's new, is in a new folder or is a link. So is one after `=` or a short option, as in `--out=/shop/sent` or `-o/shop/sent`.
- A part of a variable is pointed at the copy even if it isn't meant as a path, as in `https://shop/list` when the folder is /shop, or names something that was left out, such as a socket.
- If none of a variable's parts leads into the copy, and its first colon is in the name of an existing file or folder, it's taken as one path. So rule 10 holds for a folder called /home/shop:2027.
- PWD always names the copy, even if it wasn't inherited.
- A program has the list once a call has given it a byte of it, even one that it gives back. `pread` and `mmap` count. A seek or a try that finds nothing doesn't, and a script that replaces itself starts again without it.
- If a pipe becomes followed, those who have already read from it have the list from then on, and so do the subshells that they've made since.
- A pipe is followed from the start of the write, even if its readers have gone. A pipe that the script got from outside, such as its own output, is never followed, and nor is one that only a private or 32-bit process writes the list to.
- A pipe or a loop was first read when a read first came back with bytes or the end, and not when it began to wait.
- A program whose only try at a pipe finds the end counts as a loop only if another part of its run read that pipe a byte at a time, as in `while line=$(next)`. Its row then shows its own bytes, which may be 0.
- As with an opening, a command that was started before anybody tried to read a pipe isn't listed as holding it.
- Reads of a pipe take turns while it has bytes. Nobody waits at an empty one, and reads that then overlap are uncertain if more than one of them gets bytes.
- If bytes leave a pipe unseen, they're uncertain, and so is all that was read since the pipe was last counted. It can't be counted during a write, so with a long list that may take in the loop's own lines.
- A byte of a pipe whose text couldn't be seen is shown as `?`, and lines may then be miscounted. That takes a reader that's private or splices, and a writer that's private, overlaps another, or splices from anything but the list or a pipe's known text. Text that was dropped to save memory is shown that way too, which can only be the start of a line of over a megabyte.
- `--lost` prints a line that one loop lost even if another loop got it, or if part of it is in doubt too. A blank line counts like any other.
- If only the start of a pipe's last line was ever read, that's all that `--lost` prints of it.
