# Who Ate the Input

A loop such as `while read …; done < invoices.txt` handles only a few lines, because a command inside it has inherited the list and is reading it too. This tool runs the script in a copy of its folder, names that command, and prints the lines that the loop never saw.

## Running it
It needs Linux 5.6 or later on x86-64 or arm64, and a C compiler to build. It doesn't need root.

    stet release -o out/who-ate-the-input
    cd example
    ../out/who-ate-the-input invoices.txt ./monthly.sh

The script's own output goes to standard error, and the report to standard output:

    Something ate the input.

    Likely thief: cat
      It took 64 bytes from the loop in monthly.sh.
      Command: cat
      Started by: monthly.sh > send.sh
      Fix: add </dev/null to the command in the loop, or </dev/tty if it asks you something.

    Lines probably lost (3 of 4):
      2  INV-102 Birch Cycles
      3  INV-103 Corner Books
      4  INV-104 Delta Flowers

    Where the list's 85 bytes went:
      21  monthly.sh
      64  cat
      Held the list, but weren't seen to take any: grep, send.sh, mkdir

    Read the list separately, sharing with nobody:
      grep: 85 bytes in 1 opening

    The script exited with 0.

The form is `who-ate-the-input [--stdin] [--timeout 30s] LIST SCRIPT [ARGUMENT...]`, run from a folder that has the list in it or below it. Use `--stdin` if you run the script as `script < list`. At the timeout or Ctrl-C, it stops the script and reports what it has seen. It exits with 0 if there's no thief, 1 if there is, 2 if it couldn't run, and 3 if it can't tell.

**The script really runs.** The test copy is the whole working folder, and isn't a sandbox, so mail is sent, servers are called, and an absolute path in the script leads to the real file.

## Names
A program is called by its whole file name, without its folder. A script is called by its own file name when it's run directly, when its first line goes through `env` to any interpreter, and when it's the first argument of `sh`, `dash` or `bash`. Anything else, such as `bash -c …`, `bash -x monthly.sh` or `perl confirm.pl`, keeps the command's name.

In "Where the list's bytes went", stolen bytes never share a row with other bytes. If one name has both kinds, the stolen ones are marked, as in `12  bash (stolen)`.

## When it can't tell
An all-clear needs the list to have been read, or tried, by the script that you gave, by a subshell, or by a program that started another command. Otherwise the report begins "Can't tell: no loop was seen reading the list", and the exit code is 3. That's what you get for `cat list | while …`, since a pipe has no file position, and for a loop over a sorted copy. A common plain command, such as `cat` or `sort`, doesn't count as a script even if you give it as one.

The rule is a guess: a script that reads the list itself and also loops over a pipe may still be called clear.

## How it works
It stops each of the script's processes at every system call, with ptrace. The kernel's `kcmp` says which descriptors share a position. Around each read, the jump in that position is compared with the growth of the reader's counter in /proc, and if they differ, the bytes are uncertain. A reader is a thief if a process above it came back for more input afterward. src/linux.c makes the system calls that Stet lacks, and is trusted.

Tracing costs about as much as strace does. A loop that read 20,000 short lines in dash took 5 s. Reporting ten million lost lines took 4 s and 1.2 GB.

## What's proved
- In the account of a position, each byte that was passed has exactly one owner: a reader, or "uncertain".
- A read's jump goes to its caller exactly when no other call overlapped it and the caller's counter grew by the same amount. Taking those measurements is only tested.
- Whoever is found to be a thief is the account's reader of at least one byte, and recording that a process holds the list changes nobody's bytes. That every thief is found is only tested.
- A descriptor is matched to a position that's already tracked only if the kernel said that they're the same opening. Passing each call on to that position's account is only tested.
- The verdict is never "no thief" while a byte is uncertain.
- Nor is it "no thief" if the only recorded readers are commands that the script started, and that started nothing themselves. Recording who started whom, and that a healthy loop is called clear, are only tested.

## What's only tested
The tracing and all of the C, the programs' names, turning bytes into lines, the report's wording, and the test copy. The accounts, the lines, the table of bytes and the rule for an all-clear are compared with simple models on generated input. The scripts in test/ run real loops in sh and bash, with threads, racing readers, private processes and signals, and launch scripts in 15 ways. It has only been run on x86-64.
