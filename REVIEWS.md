# Reviews

## 2027-01-07, at dbfe561
**No bug found.**

### What I tried
I used programs that import the package, and compared its answers with a model of my own.
- **Shipments:** 1.2 million small ones, 6,300 of up to 200,000 shirts, and 1,274 of a million. They had awkward orders and carton sizes, floods of empty cartons, and numbers around 0, 2^32, 2^63 and the top of a u64. A quarter repeated a number, a carton or the whole shipment. The slowest took 0.9 s to code, decode and open. Also sizes at the edge of each level of the encoder's tree, up to 20 million scattered shirts.
- **Labels:** 4 million labelled shipments, with bad, repeated and 48-character labels and ones that differ only in case. 30 million typed labels were looked up and checked. Rising numbers kept to their size limits when padded with spaces, followed by text or carried through 43 nines.
- **Bad lists:** 30 million with bits flipped and the checksum mended. `decode` and `open` always agreed, and those that opened had ascending cartons and no shirt twice. An empty file, a list twice over and a list inside another were refused.
- **Speed and memory:** a million lookups that miss, or that find a million-shirt carton, a check with 5 million equal scans, and numbers that would trouble a weak hash each took under a second. Opening took about the memory that README.md says.
- **Where it runs:** one core and four, valgrind, 16 tasks at once, a canceled task and a CPU limit. Both of README.md's examples print what it says, and slow/importer.sh passes. On one sample each, the bytes match the first version's, and with labels those from before the last ticket.

I didn't try a build for JavaScript or Wasm, or 2^32 shirts.

### For the owner to decide
These follow README.md and NOTES.md, but could hurt a user.
1. **Labels that differ only in case can still get the wrong carton checked.** Take "Box-a" with shirt 1 and "BOX-A" with shirt 2. A receiver who holds "Box-a" and types in capitals gets the other carton, with no warning: the scan 1 gives missing 2, and misplaced 1, of "Box-a". One who types "box-a" is told that no carton has that label. Either way a good carton may be set aside. The open question in NOTES.md has only the second case. Should the receiver be told of the other label, or should new lists refuse such pairs?
2. **Without `max_shirts`, a tiny forged list ends the buyer's program.** The 21 bytes `0102250000000000c04009000000000070c26a6c26` (hex) run `decode` and `open` out of memory at once, and a list of 15 bytes made `open` take 2 GB. You've already chosen to have no limit by default. With the limit in README.md's examples, 5,000,000, both are refused, but a 2.5 MB list of long labels is allowed and takes 1.7 GB to open.
3. **A label such as "CTN 17 of 14000" isn't compressed,** since its final number is the total. 14,000 of them add 225 KB, or four times what a plant's million shirts take, where "PO4471-00017" adds 1.8 KB. Labels that count down, or alternate between two prefixes, are spelled out too. They all come back exactly. Do any plants label like that?

## 2027-01-07, second review, at 9795e56
**No bug found.**

### What I tried
The first review left out JavaScript and Wasm, so I looked mostly at other builds and other callers.
- **Nine builds of an importing library:** JavaScript and Wasm, each plain and released, and native code called from Python (plain, released, `--dev`, `--min` and `--no-avx512`). On 20,000 shipments of up to 170,000 shirts, with and without labels, each gave exactly the bytes of an encoder that I wrote in Python from the format's comments. Decoding, refusals and checks by typed labels were right too. The numbers crossed 2^31, 2^53 and other edges.
- **Forged fields:** 200,000 lists with a right checksum, in which some counts, gaps and steps were replaced, often by numbers next to a power of two. JavaScript and Wasm read or refused each just as native code did, and none panicked.
- **A million shirts or cartons,** in 13 shapes. The slowest call took 2 s in Wasm and 9 s in JavaScript, both with one shirt to a carton. A line's shipment, 72 to a carton, opened in half a second in JavaScript.
- **A caller that keeps running:** memory levelled off over 1,000 rounds of good calls and refusals. Calls also worked after a fork, and from 32 threads with small stacks.
- **Inside a server's request,** with eight callers sending good and cut lists. Million-shirt lists came back exactly, but one of a million cartons goes over the server library's default of 250 ms of CPU.
- `stet release`, `stet test --js`, `stet test --wasm` and an importer's `stet prove deps` all pass.

I didn't try ARM, macOS or Windows, whose runtimes weren't at hand, or 2^32 shirts.

### For the owner to decide
These follow README.md and NOTES.md, and add to points 2 and 3 above.
1. **Shipping codes aren't compressed if the check digit is set apart,** as it often is in the text under a barcode. 14,000 labels that go "(00) 0 0614141 000000001 2", "(00) 0 0614141 000000002 9" and so on add 338 KB, since the final number is then the check digit alone. As plain digits they add 10.5 KB, or 33 KB if two neighbours are swapped in every ten cartons. They all come back exactly. Should README.md tell plants to give plain digits, in order?
2. **README.md's limit of 5,000,000 may not protect a buyer's JavaScript build.** Take five million one-shirt cartons, each labelled "a" and then its position padded to 47 digits. That list is 2.5 MB, and is allowed. Opening it takes 26 s and 3.5 GB, about twice the memory that README.md gives. With node's heap set to 2 GB, it ends the whole process, where Wasm opens it in 4 s. Should README.md say that its figures aren't for JavaScript?
