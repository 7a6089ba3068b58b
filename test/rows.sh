# For the scripts that read a table. With no #! line, this isn't run as a test itself.

# Checks the four policies' cells in the row of the file `out` that has the label.
expect_row() {
  found=$(sed -n "s/^$1  *//p" out | tr -s ' ')
  [ "$found" = "$2" ] || { echo "$1: expected $2, but got $found"; exit 1; }
}
