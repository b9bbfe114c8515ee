# catchpack
Packs a fishing boat's daily report into tiny satellite messages, each of which can be read alone. It's a library for programs in C.
