#!/bin/sh
# Like mail or ssh, this takes whatever is on its standard input as the message.
mkdir -p sent
cat > "sent/$1"
echo "sent $1 to $2"
