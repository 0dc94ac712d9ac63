#!/bin/sh
# Should send every invoice but Ada's, and only sends one.
grep -v Ada invoices.txt | while read -r number customer; do
  ./send.sh "$number" "$customer"
done
