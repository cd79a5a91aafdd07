#!/bin/sh
# Runs the optimized traffic benchmark. The totals are the ones that the package gave before it was
# tuned.
. test/support/native.sh
build_and_run bench/traffic.stet 20 100000 20 1 > "$folder/totals"
diff - "$folder/totals" <<END
write commands: 61400
read commands: 150821754380
change speeds: 13300
write samples: 80660
read samples: 626439998120
END
