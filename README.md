# Who Ate the Input

A loop such as `while read …; done < invoices.txt` handles only a few lines, because a command inside it has inherited the list and is reading it too. This tool runs the script in a copy of its folder, names that command, and prints the lines that the loop never saw.

## Running it
It needs Linux 5.6 or later on x86-64 or arm64, and a C compiler to build. It doesn't need root.

    stet release -o out/who-ate-the-input
    cd example
    ../out/who-ate-the-input invoices.txt ./monthly.sh

The script's own output goes to standard error, and the report to standard output:

    Something ate the input.

    Likely thief: cat
      It took 64 bytes from the loop in monthly.sh.
      Command: cat
      Started by: monthly.sh > send.sh
      Fix: add </dev/null to the command in the loop, or </dev/tty if it asks you something.

    Lines probably lost (3 of 4):
      2  INV-102 Birch Cycles
      3  INV-103 Corner Books
      4  INV-104 Delta Flowers

    Where the list's 85 bytes went:
      21  monthly.sh
      64  cat
      Held the list, but weren't seen to take any: grep, send.sh, mkdir

    Read the list separately, sharing with nobody:
      grep: 85 bytes in 1 opening

    The script exited with 0.

The form is `who-ate-the-input [--stdin] [--timeout 30s] [--lost] LIST SCRIPT [ARGUMENT...]`, run from a folder that has the list in it or below it. Use `--stdin` if you run the script as `script < list`. At the timeout or Ctrl-C, it stops the script and reports what it has seen. It exits with 0 if there's no thief, 1 if there is, 2 if it couldn't run, and 3 if it can't tell.

**The script really runs.** The test copy is the whole working folder, and isn't a sandbox, so mail is sent, servers are called, and an absolute path in the script leads to the real file. What a link in the folder leads to is copied whole, however large it is, so a link to a network share copies all of it.

An argument that's the full path of something in the folder is pointed at the copy. So is each part between the colons of every inherited variable, such as PATH, HOME or SHOP_DIR, and PWD is set to the copy. All else in the environment reaches the script byte for byte. A variable that names a folder above yours is left alone, so `cd ~/shop` still reaches the real folder when HOME is above it.

## Sending the lost lines again
With `--lost`, the report goes to standard error, after the script's own output. Standard output has the lines that the report calls probably lost, and nothing else. The report's words and the exit code stay the same.

    $ ../out/who-ate-the-input --lost invoices.txt ./monthly.sh > todo.txt
    $ cat todo.txt
    INV-102 Birch Cycles
    INV-103 Corner Books
    INV-104 Delta Flowers

Each line is printed whole and byte for byte, even if only a part was taken, with a newline added if it had none. A pipe's line is printed as it came out of the pipe. They come in the report's order, and a line with the same bytes as an earlier one is left out. A line that's only in doubt isn't printed, and with no thief, nothing is.

Read the report before you send them. It says if more lines are in doubt, or the run was cut short. Where it shows `?` for bytes of a pipe that couldn't be seen or weren't kept, so does `--lost` (NOTES.md says when). If the lines can't all be written, as on a full disk, a warning says so.

## Loops that are fed by a pipe
The list is followed through pipes, as in `done < <(sort list)`, `done <<< "$(<list)"`, or example/piped.sh:

    grep -v Ada invoices.txt | while read -r number customer; do
      ./send.sh "$number" "$customer"
    done

The thief is named in the same way. Lines are shown and numbered as they came out of the pipe, and the totals count only what was read from it:

    Lines probably lost (2 of 3 in the pipe from grep):
      2  INV-103 Corner Books
      3  INV-104 Delta Flowers

    Where the 64 bytes in the pipe from grep went:
      21  a subshell of piped.sh
      43  cat
      Held the pipe, but weren't seen to take any: send.sh, mkdir

A program *has the list* once it has read from the list or from a followed pipe. So has a subshell that it makes afterward, but not a command that it starts. An unnamed pipe is *followed* if a program that has the list writes to it, and is called after the first such writer. All of its bytes then count, and it's judged like one opening of the list. It's only described if it has a theft or an uncertain byte, or was handed on. Other pipes never affect the report.

**Named pipes and files made from the list aren't followed.** That includes a here-string that the shell keeps in a file, as bash does with a long one, and with all of them before version 5.1. If the loop reads a file that the script makes, name that file as the list. It has to be there first, even if it's empty.

**Bytes that both enter and leave a pipe unseen may not be counted,** as when a private or 32-bit process writes them and another reads them. They're then in no total, and their lines are neither called lost nor in doubt.

A pipe's text is kept in memory up to 8 MB. Beyond that it's dropped if its only reader is also the only one to hold it, as in `tar c . | gzip`. Otherwise it goes to a nameless file on the copy's disk until the pipe is closed, or stays in memory if the disk won't take it. That's so for any of the script's pipes, since each may come to be followed.

## Names
A program is called by its whole file name, without its folder. A script is called by its own file name when it's run directly, when its first line goes through `env` to any interpreter, and when it's the first argument of `sh`, `dash` or `bash`. Anything else, such as `bash -c …`, `bash -x monthly.sh` or `perl confirm.pl`, keeps the command's name.

In "Where the list's bytes went", stolen bytes never share a row with other bytes. If one name has both kinds, the stolen ones are marked, as in `12  bash (stolen)`.

## When it can't tell
An all-clear needs the list to have been read, or tried, by the script that you gave, by a subshell, or by a program that started another command. Or else a program or subshell has to have read a followed pipe one byte at a time until it found the end, as the shell's `read` does. The all-clear lists those, and no other reading of a pipe counts. Otherwise the report begins "Can't tell: no loop was seen reading the list", and the exit code is 3. That's what you get for a loop over a sorted copy. A common plain command, such as `cat` or `sort`, never counts, even if you give it as the script or it starts a helper.

The rule is a guess: a script that reads the list itself and also loops over a copy may still be called clear. And only the names in src/command.stet are plain, so any other command counts as a loop if you give it as the script, or it reads the list and starts a helper.

An opening of the list, or a followed pipe, was *handed on* if one program took bytes from it, and another program then took bytes too, or tried to read. A try that takes nothing doesn't count if the first program started the one that tried, directly or not. One run of a script and its subshells are one program, and two runs of a command are two. Bytes that were given back weren't taken.

If any opening was handed on, a run that would have been clear, or had no loop, begins "Can't tell: the list was handed from one program to another", and exits with 3. Nobody is named, and no line is called lost. That's what you get when `grep -q` swallows the list and `set -e` then ends the loop, or when prepare.sh eats a line in `sh prepare.sh; sh loop.sh`. The rule has limits:

- `{ read header; sort; } < list` gets "can't tell" too, though it's handed on by design.
- One subshell that robs another may be called clear.
- A wrapper that reads the list after its loop script has that script named as the thief.

## How it works
It stops each of the script's processes at every system call, with ptrace. The kernel's `kcmp` says which descriptors share a position. Around each read, the jump in that position is compared with the growth of the reader's counter in /proc, and if they differ, the bytes are uncertain. A reader is a thief if a program that started it came back for more input afterward, by itself or through a subshell.

A pipe has no position, so its bytes are counted from the results of the calls on it, and their text is copied from the callers' memory. Whenever no call is under way, that count is compared with what the pipe holds, and what's missing is uncertain. The script's pipes aren't replaced, and the tool keeps neither end of one open.

src/linux.c makes the system calls that Stet lacks, and is trusted.

Tracing costs about as much as strace does. A loop that read 20,000 short lines in dash took 3 s. Reporting ten million lost lines took under 2 s and 1.1 GB, or 4 s from a pipe. With `--lost`, ten million from the list took 4 s and 1.2 GB. A gigabyte through `tar c . | gzip` took 10 s and 17 MB.

## What's proved
The proofs are about the tool's record of a run: the calls that were made, what was measured around them, the text of the list and of each pipe, and the programs, with their names, runs and parents. An *account* is the part of that record for one opening of the list, or one pipe. The rules' numbers are those in NOTES.md. Three gaps apply to all of them:

- Making the record is only tested, and so is that every finished account reaches the report. So "no thief" means that no theft was recorded, and isn't a proof that the script loses nothing.
- A line, and the list's size, mean those of the recorded text. That can differ from what was really read, as when the script rewrites the list in place, or a pipe's text couldn't be seen.
- For thieves, lines, holders and the table, the proofs stop at the report's rows, which are worked out for every account that has a theft or a doubt. Wording and printing them is only tested.

Within those limits, these are proved:

- **Separate openings (rule 1).** A call is only passed to a position's account if the kernel said that it shares that position. It's left out of the open accounts, or given a new one, only if the kernel said no for each of them. Recognizing the list's file, and closing an account when nobody holds it, are only tested.
- **Every byte (rule 2).** Each byte that was passed has exactly one owner: a reader, or "uncertain". A byte keeps its owner unless the position moves back over it, and then it's uncertain, or is given back by the reader that took it. An account ends no earlier than its last measured position, or the end of the list.
- **Whose jump it was.** A jump only goes to the program whose call has just ended. It does so exactly when no other call was marked as overlapping, and the jump matches a read's counter, a splice's result or a seek's new position. A relative seek's jump also has to go its way, and no farther than it asked. Asking for the position never counts. Reading the counters, and the call's distance and result, is only tested.
- **Thieves (rule 3).** A stretch of bytes is stolen if one reader took it, and a victim tried to read after it began. A victim is a program that started the reader, directly or not, or a subshell of such a program, unless that subshell and the reader are parts of one run of a script. Every such theft is found once, with such a victim, even if the script meant to read that way. The report's thieves are just the takers of those bytes. Recording that a process holds the list changes nobody's bytes.
- **Lost lines (rule 4).** The lost lines are just those with a stolen byte, and the lines in doubt are just those with an uncertain one.
- **Lines to send again (part of rule 15).** The lines that are gathered for `--lost` are just those with a stolen byte, each whole as it was recorded. No two have the same bytes, and there are none without a theft. Unless writing fails, the function that prints lines adds only a newline to each. It's only tested that standard output gets those lines, in the report's order, and nothing else, and that the report and the exit code stay the same (rule 14).
- **The test copy (part of rule 5).** Every path at which the copy makes something begins with the temporary folder. So do the script's working folder and list, and the target of every link, unless that was judged to be a device. This is about how the paths are spelled, and doesn't prove that the script leaves your real files alone, or acts in the copy as it would in your folder. Where the paths really lead, judging devices, redirecting arguments and variables (rule 10), and removing the copy are only tested.
- **Holders (rule 6).** A program is listed as only holding an opening exactly when it held it, wasn't just launching a script, and nothing with its name took bytes there. If some bytes are uncertain, anything that tried to read counts as having taken some.
- **The table of bytes (rule 7).** Its rows add up to the list's size. Each has just one name's stolen bytes, one name's other bytes, one kind of uncertain bytes, or those that were never reached.
- **Pipes (rule 11, and part of 12).** A read only begins in the account of the pipe whose reading end the kernel said it's on. Each byte that a read got, or that went in and was missing at a count, has exactly one owner. None of them goes to a reader if some were missing at that count. A reader is only kept waiting if a read is under way and the pipe was just found to have bytes. A pipe is followed from the first recorded write by a program that has the list, and its account is kept exactly when it has a theft or a doubt, or was handed on. The proofs above about thieves, lines, holders and the table then apply to it. Who has the list, which reader gets which bytes, overlaps, the text, the order of pipes, and that the script's pipes behave as before are only tested.
- **Loops on pipes.** A program only counts as a loop on a pipe if it read one byte at a time, found the end, and isn't a plain command. Every such program that got a byte does count. That only followed pipes count is only tested.
- **The verdict (rules 8 and 9).** The points below are proved. Telling which commands are plain, and clearing a loop because it started a command, are only tested.
  - It's "thief" exactly when some account has a theft.
  - It's never "no thief" if a byte is uncertain, the run was cut short, or two programs took bytes from one opening or pipe.
  - "No thief" also needs a loop on a pipe, or a reader of the list that could be a loop. A plain command can't be one, and nor can a command that the script started and that started nothing.
  - With no theft, doubt or stop, it's "handed on" exactly when an opening or a pipe was handed on and somebody tried to read. Failing that, it's "no thief" if the given script or a subshell read the list and isn't a plain command, or there's a loop on a pipe.
  - A run's exit code is 0 only for "no thief", and 1 only for "thief".

## What's checked at run time
The limits in package.stet keep the tool's own writes inside `$TMPDIR` and /tmp. They don't limit the script or the C. A check also stops the tool if bytes would go to a program that made no call on the list, a program's parent is unknown, or a pipe is counted while a call on it is under way.

## What's only tested
The tracing and all of the C, the programs' names, the report's wording and advice, and that the copy is complete. The accounts, the lines, the lines for `--lost`, the printed thieves, holders and table, the rules for an all-clear and for handing on, who has the list, and a pipe's readers and text are compared with simple models on generated input. On generated tangles of links, writing all over the copy changes no real file. An environment of odd names and values is compared byte for byte with what the script gets. Each plain command's name is tested. The scripts in test/ run real loops in sh and bash, with threads, racing readers, private processes and signals, and launch scripts in 15 ways. They feed and rob pipes by each kind of call, and measure the memory for long ones. A 32-bit reader of a pipe was only tried by hand. It has only been run on x86-64.
