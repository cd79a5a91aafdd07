#!/bin/sh
# Runs the optimized traffic benchmark. The totals are the ones that the package gave before it was
# tuned.
set -e
folder=$(mktemp -d)
trap 'rm -r "$folder"' EXIT
stet build bench/traffic.stet -o "$folder/traffic"
timeout 20 "$folder/traffic" 100000 20 1 > "$folder/totals"
diff - "$folder/totals" <<END
write commands: 61400
read commands: 150821754380
change speeds: 13300
write samples: 80660
read samples: 626439998120
END
