# What the size scripts share. This file has no #! line, so it isn't run as a test.

# Writes changes.csv. The argument is awk code that calls change(second, machine, state) for each
# row, where the second is counted from the start of 2027.
write_changes() {
  awk '
    function change(t, machine, state) {
      printf "2027-01-%02d %02d:%02d:%02d,%s,%s\n",
        1 + t / 86400, t / 3600 % 24, t / 60 % 60, t % 60, machine, state
    }
    BEGIN { print "time,machine,state" }
    BEGIN {'"$1"'}' > changes.csv
}

# Runs the program on line.csv and changes.csv with these options, and says how long it took.
write_report() {
  start=$(date +%s)
  "$PROGRAM" line.csv changes.csv "$@" > report
  echo "a million changes took $(( $(date +%s) - start )) s"
}
