#!/bin/sh
# Checks the command's exit codes, and what it does with real folders and links.
set -eu
. "$(dirname "$0")/helpers.sh"

printf 'tank 16 by 30\ndripper 1,12\ndripper 1,18\nline 13,0 13,30\n' > in
expect_exit 0 "$PROGRAM" in --out new/results
expect_text printed 'Settled'
expect_text new/results/report.txt '4 calm spots'

expect_exit 0 "$PROGRAM" in --out new/results --max-periods 10
expect_text new/results/report.txt 'NOT SETTLED'

# A leftover that's a link is removed, wherever it leads, and what it leads to stays.
mkdir linked elsewhere
printf 'tank 4 by 4\ndripper 1,1\n' > linked/small
echo mine > elsewhere/snapshot-3.svg
ln -s ../elsewhere/snapshot-3.svg linked/snapshot-3.svg
ln -s ../elsewhere linked/snapshot-4.svg
ln -s nowhere linked/snapshot-5.svg
ln -s snapshot-1.svg linked/snapshot-6.svg
ln -s small linked/snapshot-7.svg
ln -s small linked/snapshot-8.svg
expect_exit 0 "$PROGRAM" linked/snapshot-8.svg --out linked
expect_text printed 'Removed snapshot-3.svg, snapshot-4.svg, snapshot-5.svg, snapshot-6.svg, snapshot-7.svg'
expect_text elsewhere/snapshot-3.svg mine
expect_text linked/snapshot-1.svg '<svg'
expect_text linked/snapshot-8.svg dripper
[ "$(ls linked | grep -c '^snapshot-[0-9]')" = 3 ]

# The layout stays when it's reached by a link, and so does the folder.
cp linked/small linked/snapshot-9.svg
ln -s linked/snapshot-9.svg layout
ln -s linked folder
expect_exit 0 "$PROGRAM" layout --out folder
expect_text printed 'Removed snapshot-8.svg'
expect_text folder/snapshot-9.svg dripper

echo 'tank 5 by' > wrong
expect_exit 1 "$PROGRAM" wrong --out results
expect_text errors 'line 1: expected a height'

expect_exit 2 "$PROGRAM" missing --out results
expect_text errors 'no such file or folder'

expect_exit 3 "$PROGRAM" in --out wrong

expect_exit 0 "$PROGRAM" --help
expect_text printed usage
