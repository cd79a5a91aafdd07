#!/bin/sh
# A field that's added to a copy of a layout isn't recorded in the original, which would then give
# its bits away again. So each of these programs has to be refused, though none says `copy`.
set -e
mkdir -p tmp
folder=$(mktemp -d tmp/copies.XXXXXX)
trap 'rm -r "$folder"' EXIT
status=0

# Takes a name and an error's code, and reads a program that has to be refused with that error.
expect_refused() {
  { echo "import railbits { Layout }"; cat; } > "$folder/$1.stet"
  if stet check "$folder/$1.stet" > "$folder/report" 2>&1; then
    echo "$1: a layout was copied, and the program was accepted"
    status=1
  elif ! grep -q "error: $2:" "$folder/report"; then
    cat "$folder/report"
    status=1
  fi
}

expect_refused getter take-needed <<END
type Decoder { layout: Layout }

fn Decoder.fields(self) -> Layout { @layout }

fn main() {
  decoder = Decoder { layout: Layout() }
  _ = decoder.fields().add_int(0, 8, :unsigned)
  _ = decoder.fields().add_int(4, 8, :unsigned)
}
END

expect_refused helper use-after-move <<END
fn add_address(take layout: Layout) { _ = layout.add_int(0, 8, :unsigned) }

fn main() {
  var layout = Layout()
  add_address(layout)
  _ = layout.add_int(4, 8, :unsigned)
}
END

exit $status
