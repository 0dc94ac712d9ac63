# Reviews

## 2027-01-09, at efd73ff
I read all of src/ but its tests, and ran the built tool. I tried 18 real commands in sh and bash loops over a file and a pipe, and compared `--lost` with what the loop got. Five of them hit my timeout in some loops, so those runs weren't compared. I also tried lists of up to a million lines, lists that change during the run, links, odd folder names, parallel readers, closed and slow outputs, and the tool on itself. All was right, except as below.

Unless a case says otherwise, it runs in a folder called shop, whose `list` has the five lines `INV-1 Ada`, `INV-2 Birch`, `INV-3 Corner`, `INV-4 Delta` and `INV-5 Elm`. Each m.sh is executable, and begins with `#!/bin/sh`.

### Bugs, worst first
**1. A script that's found on PATH, through a link into the folder, changes the real files.** m.sh is:

    cd "$(dirname "$(readlink -f "$0")")"
    while read -r n c; do echo "$n" >> sent.log; cat >/dev/null; done < list
    : > list

Run:

    mkdir ../bin; ln -s "$PWD/m.sh" ../bin/monthly
    PATH=$(realpath ../bin):$PATH who-ate-the-input list monthly

- Right: no real file changes, since the script keeps to its folder (rule 5). None does when it's given as `./m.sh`, or by the full path of that same link.
- Seen: the real list is emptied, and a real sent.log is made. The report's "Careful: the script read the real list" comes after the harm.

**2. A file that two links lead to becomes two files in the copy, which gives a false all-clear.** Set up:

    mkdir ../data; mv list ../data/orders; : > ../data/todo
    ln -s ../data/todo list; ln -s ../data store

m.sh is:

    cp store/orders store/todo
    while read -r n c; do echo "sent $n"; cat >/dev/null; done < list

- Right: `who-ate-the-input list ./m.sh` names cat and exits with 1, since the real script sends only INV-1. It does just that if the link `store` is called `archive`.
- Seen: "No thief shared the list's file position", "m.sh: 0 bytes in 1 opening", exit code 0, and no warning.

The same happens with a link to a folder and another to the folder above that one, and with two hard links to one file. If the script only adds an invoice by the other name, `--lost` leaves that invoice out.

**3. When the script rewrites the list in place, `--lost` makes up a line, or leaves one out.** This m.sh marks each invoice as sent:

    while read -r n c; do
      sed "s/^$n .*/& SENT/" list > t; cp t list
      cat >/dev/null
    done < list

- Right: `who-ate-the-input --lost list ./m.sh` prints INV-2 to INV-5. NOTES.md says that a line is shown as it stood when it was first read, even if the script rewrites it in place.
- Seen: those four, and then ` Elm`, which was never a line of the list. The report says "Lines probably lost (5 of 6)" of a list that always had five.

Now put `grep -v "^$n " list` in place of the sed command, so that the script strikes each invoice off.

- Right: INV-2 to INV-5 again. The loop got only INV-1, and cat read to the end of the file, so it took INV-5 (rule 4).
- Seen: INV-2 to INV-4. The report calls INV-5's bytes "never reached", so that invoice is never sent. Neither run says that the list changed.

**4. After one write of over 8 MB to a pipe, the lines that a thief splices out come back as `?`.** Make the list with `seq -f 'INV-%.0f Some Customer' 400000 > list`. Build `thief` from a C program that opens /dev/null as `out`, and runs `while (splice(0, 0, out, 0, 65536, 0) > 0);`. With dash as sh, run:

    who-ate-the-input --lost list sh -c 'x=$(cat list); echo "$x" | while read -r l; do ./thief; done'

- Right: lines 2 to 400,000. NOTES.md only allows `?` if the writer is private, overlaps another or splices, or for a line of over a megabyte. With 300,000 lines, or with `cat list` as the writer, no `?` is printed.
- Seen: one line of nearly 10 MB of `?`, and then only the last 2,339 invoices. The report says "Lines probably lost (2340 of 2341 …)". With a single write from Python, no invoice at all is printed.

### Gaps that could hurt, for the owner to decide
README.md or NOTES.md allows each of these, or doesn't rule it out. I saw them all.

**An all-clear, with exit code 0, though the real script loses four invoices or more:**
- In bash, `while read …; do cat; done <<< "$(<list)"` with a list of 4,000 lines (91 KB). README.md gives this form as one that's followed, so a shop's answer can change just because its list grew.
- `xargs -L1 < list | while read …; do cat; done`. xargs is taken for the loop.
- A script that reads a header from the list, and then loops over a named pipe that `sort list` feeds.
- The thief is a helper that the copy lacks, such as `../bin/send.sh`, or one that a linked script finds beside its own real file. The script's "not found" is shown, but the report still begins "No thief".

**`--lost` prints something that shouldn't be sent:**
- Every invoice, though all were sent. With `--stdin`, the script is `while read …; done | tee log; read -p "Press Enter"`, or `sh loop.sh; read x`. The loop is named as the thief.
- One invoice twice, if one loop lost it from a list with CR LF endings and another from `tr -d '\r' < list`. This is the open question in NOTES.md.
- A line that's cut short. If a timeout comes when `sed` has written only a part of its output, the last line can be `INV-1482 1250.0` for `INV-1482 1250.00`. The ticket asks for whole lines.
- Lines that aren't from the list: `b.pdf` and `c.pdf`, when an inner loop over `printf '%s\n' *.pdf` is robbed. A header that `head -n 1` skips on purpose is printed too.

**An exit code that README.md doesn't list:** a script with `trap 'kill 0' EXIT` signals the tool too. The report said "No thief", and the exit code was 143.

## 2027-01-09, again, at 6c5c4b3
The code is the same as above, and I didn't repeat those cases. I read src/ but its tests, and looked where that review didn't: signals during the copy, the run and the printing; Ctrl-Z and prompts at a terminal; what the script inherits (arguments, ignored signals, limits and descriptors); and what the copy keeps (times, modes, odd file names, 40,000 links, a Python venv and a git worktree). I also tried odd timeouts, non-blocking outputs, a list that grows or is cut short, and a loop that opens the list 6,000 times. All was right, except as below. The folder, `list` and m.sh are set up as above.

### Bugs, worst first
**5. Ctrl-C gives a false all-clear about half the time.** m.sh is:

    while read -r n c; do echo "sent $n"; sleep 5; cat >/dev/null; done < list

Run `who-ate-the-input list ./m.sh` at a terminal, and press Ctrl-C once it has printed "sent INV-1".

- Right: "Can't tell: the script was stopped before any theft was certain", and "The run was cut short". README.md says that it's never "no thief" if the run was cut short. Left to finish, this run names cat.
- Seen: in 101 of 200 runs on a pseudo-terminal, the report began "No thief shared the list's file position", and didn't say that the run was cut short. It did end with "The script was killed by signal 2", and the tool ended by that signal.

SIGINT to the process group did it in 87 of 150 runs, and SIGTERM in 85 of 150. `timeout -s INT` did it in none of 40. A report that names a thief can lose its "cut short" warning too, which README.md tells the user to look for before sending the lines from `--lost`.

**6. The copy's folders lose their dates, which gives a false all-clear.** Set up:

    for i in 1 2 3 4 5; do mkdir -p jobs/INV-$i; touch -d '40 days ago' jobs/INV-$i; done

This m.sh sends a reminder for each job that's over 30 days old:

    while read -r n c; do
      if [ -n "$(find "jobs/$n" -maxdepth 0 -mtime +30)" ]; then echo "remind $n"; cat >/dev/null; fi
    done < list

- Right: `who-ate-the-input list ./m.sh` names cat and exits with 1, since the real script reminds only INV-1. It does just that if each job is a file. Neither README.md nor NOTES.md says that the copy changes a date.
- Seen: "No thief", exit code 0, and no warning. Every folder in the copy is dated now.

So `ls -t` also put the folders 2026-11, 2026-12 and 2027-01 oldest first, and a script that picks the newest month that way would get the wrong one. Modes change too: a folder's 700 became 755, and a file's 666 became 644.

**7. The advice is wrong if the script saves the list again both before and in the loop.** send.pl is executable, and reads a copy of its standard input, as `ssh` does:

    #!/usr/bin/perl
    open(my $f, "<&", 0); local $/; <$f>;

m.sh is:

    sed -i 's/\r$//' list
    while read -r n c; do sed -i "/^$n /d" list; ./send.pl; done < list

- Right: "Fix: add </dev/null …", which does cure it. NOTES.md says that the advice is about the descriptor by which the loop's command got the list, and that the list may be saved again. That's the advice without the first line.
- Seen: "Fix: it read descriptor 3, so give the loop a descriptor that it doesn't use." The script has no descriptor 3. The thief and the lines are right.

**8. A list that's read with O_DIRECT ends the run, with no report.** On a disk that allows it, m.sh is:

    dd if=list iflag=direct bs=4096 | while read -r n c; do echo "sent $n"; cat >/dev/null; done

- Right: cat is named, with lines 2 to 5. The script runs by itself, and sends only INV-1.
- Seen: "who-ate-the-input: reading the list: Invalid argument", and exit code 2.

**9. A link to a descriptor isn't kept if it goes through /proc.** Run `ln -s /proc/self/fd/1 log`. m.sh is:

    while read -r n c; do echo "sent $n" >> log; done < list

- Right: `who-ate-the-input list ./m.sh > ../report` shows the five "sent" lines on standard error, as it does if the link is to /dev/stdout. NOTES.md says that a link to a descriptor is kept.
- Seen: none of them, and no warning. In the copy, `log` is a plain file. If the report goes to a pipe, `log` is left out, with a warning.

### More gaps that could hurt, for the owner to decide
README.md or NOTES.md allows each of these, or doesn't rule it out. I saw them all.

**Something real changes, though the script has no absolute path:**
- The folder is a git worktree, whose .git file holds a full path. A script that ends with `git add list sent.log; git commit` put its commit on the real branch, and changed the real index, with no warning.
- A variable has two paths with a space between them, as in `LOGS="/shop/a.log /shop/b.log"`. Only the first is pointed at the copy, and the script wrote to the real b.log.

**An all-clear, with exit code 0, though the real script loses invoices:**
- `while read …; do read -p "Send $n? " ok; …; done < list` sends only INV-1, INV-3 and INV-5. NOTES.md says that a second `read` isn't a theft, but this is a common way to lose lines, and README.md doesn't mention it.
- The script begins `exec > >(while read -r l; do echo "[log] $l"; done)`, runs `wc -l list`, and is then robbed in a loop over a sorted copy. The logger is taken for the loop.
- With `--stdin`, a Python script reads a header by `sys.stdin.readline()`, which swallows the whole list, and then starts a shell loop that gets nothing.
- The loop only sends if `months/$(readlink months/current)` exists. A relative link holds a full path in the copy, so the thief never runs.

**`--lost` prints an invoice that was sent:**
- A first loop, such as a check, is robbed, and a second loop sends all five. INV-2 to INV-5 are printed.
- The list's items end with NUL, for `read -d ''`. It's all one line, so INV-1 is printed with the rest.

**Smaller ones:** a sparse file of 3 GB that used no disk used all 3 GB in the copy. And if the report can't be written, as with `> /dev/full`, the exit code is 101, which README.md doesn't list.
