# railbits
Typed views that read and write signed, scaled fields directly inside a model railway's six-byte command frames.
