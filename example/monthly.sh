#!/bin/sh
# Should send every invoice, but only sends the first.
while read -r number customer; do
  grep -q "^$number " invoices.txt || continue
  ./send.sh "$number" "$customer"
done < invoices.txt
