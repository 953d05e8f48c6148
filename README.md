# Lockstep Serial File Port

A TCP server that exchanges batches of files with old instruments. See SPEC.md.
