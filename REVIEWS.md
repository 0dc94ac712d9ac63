# Reviews

## 2027-01-09, at efd73ff
I read all of src/ but its tests, and ran the built tool. I tried 18 real commands in sh and bash loops over a file and a pipe, and compared `--lost` with what the loop got. Five of them hit my timeout in some loops, so those runs weren't compared. I also tried lists of up to a million lines, lists that change during the run, links, odd folder names, parallel readers, closed and slow outputs, and the tool on itself. All was right, except as below.

Unless a case says otherwise, it runs in a folder called shop, whose `list` has the five lines `INV-1 Ada`, `INV-2 Birch`, `INV-3 Corner`, `INV-4 Delta` and `INV-5 Elm`. Each m.sh is executable, and begins with `#!/bin/sh`.

### Bugs, worst first
**1. A script that's found on PATH, through a link into the folder, changes the real files.** m.sh is:

    cd "$(dirname "$(readlink -f "$0")")"
    while read -r n c; do echo "$n" >> sent.log; cat >/dev/null; done < list
    : > list

Run:

    mkdir ../bin; ln -s "$PWD/m.sh" ../bin/monthly
    PATH=$(realpath ../bin):$PATH who-ate-the-input list monthly

- Right: no real file changes, since the script keeps to its folder (rule 5). None does when it's given as `./m.sh`, or by the full path of that same link.
- Seen: the real list is emptied, and a real sent.log is made. The report's "Careful: the script read the real list" comes after the harm.

**2. A file that two links lead to becomes two files in the copy, which gives a false all-clear.** Set up:

    mkdir ../data; mv list ../data/orders; : > ../data/todo
    ln -s ../data/todo list; ln -s ../data store

m.sh is:

    cp store/orders store/todo
    while read -r n c; do echo "sent $n"; cat >/dev/null; done < list

- Right: `who-ate-the-input list ./m.sh` names cat and exits with 1, since the real script sends only INV-1. It does just that if the link `store` is called `archive`.
- Seen: "No thief shared the list's file position", "m.sh: 0 bytes in 1 opening", exit code 0, and no warning.

The same happens with a link to a folder and another to the folder above that one, and with two hard links to one file. If the script only adds an invoice by the other name, `--lost` leaves that invoice out.

**3. When the script rewrites the list in place, `--lost` makes up a line, or leaves one out.** This m.sh marks each invoice as sent:

    while read -r n c; do
      sed "s/^$n .*/& SENT/" list > t; cp t list
      cat >/dev/null
    done < list

- Right: `who-ate-the-input --lost list ./m.sh` prints INV-2 to INV-5. NOTES.md says that a line is shown as it stood when it was first read, even if the script rewrites it in place.
- Seen: those four, and then ` Elm`, which was never a line of the list. The report says "Lines probably lost (5 of 6)" of a list that always had five.

Now put `grep -v "^$n " list` in place of the sed command, so that the script strikes each invoice off.

- Right: INV-2 to INV-5 again. The loop got only INV-1, and cat read to the end of the file, so it took INV-5 (rule 4).
- Seen: INV-2 to INV-4. The report calls INV-5's bytes "never reached", so that invoice is never sent. Neither run says that the list changed.

**4. After one write of over 8 MB to a pipe, the lines that a thief splices out come back as `?`.** Make the list with `seq -f 'INV-%.0f Some Customer' 400000 > list`. Build `thief` from a C program that opens /dev/null as `out`, and runs `while (splice(0, 0, out, 0, 65536, 0) > 0);`. With dash as sh, run:

    who-ate-the-input --lost list sh -c 'x=$(cat list); echo "$x" | while read -r l; do ./thief; done'

- Right: lines 2 to 400,000. NOTES.md only allows `?` if the writer is private, overlaps another or splices, or for a line of over a megabyte. With 300,000 lines, or with `cat list` as the writer, no `?` is printed.
- Seen: one line of nearly 10 MB of `?`, and then only the last 2,339 invoices. The report says "Lines probably lost (2340 of 2341 …)". With a single write from Python, no invoice at all is printed.

### Gaps that could hurt, for the owner to decide
README.md or NOTES.md allows each of these, or doesn't rule it out. I saw them all.

**An all-clear, with exit code 0, though the real script loses four invoices or more:**
- In bash, `while read …; do cat; done <<< "$(<list)"` with a list of 4,000 lines (91 KB). README.md gives this form as one that's followed, so a shop's answer can change just because its list grew.
- `xargs -L1 < list | while read …; do cat; done`. xargs is taken for the loop.
- A script that reads a header from the list, and then loops over a named pipe that `sort list` feeds.
- The thief is a helper that the copy lacks, such as `../bin/send.sh`, or one that a linked script finds beside its own real file. The script's "not found" is shown, but the report still begins "No thief".

**`--lost` prints something that shouldn't be sent:**
- Every invoice, though all were sent. With `--stdin`, the script is `while read …; done | tee log; read -p "Press Enter"`, or `sh loop.sh; read x`. The loop is named as the thief.
- One invoice twice, if one loop lost it from a list with CR LF endings and another from `tr -d '\r' < list`. This is the open question in NOTES.md.
- A line that's cut short. If a timeout comes when `sed` has written only a part of its output, the last line can be `INV-1482 1250.0` for `INV-1482 1250.00`. The ticket asks for whole lines.
- Lines that aren't from the list: `b.pdf` and `c.pdf`, when an inner loop over `printf '%s\n' *.pdf` is robbed. A header that `head -n 1` skips on purpose is printed too.

**An exit code that README.md doesn't list:** a script with `trap 'kill 0' EXIT` signals the tool too. The report said "No thief", and the exit code was 143.
