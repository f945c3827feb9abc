# cartons
A Stet package that compresses the serial numbers of the garments in each carton of a shipment. A made-up plant's million shirts, with rejects and strays from rework, take 52 KB, or 0.42 bits each.

Add it to your program with `stet add PATH/TO/THIS/FOLDER plant/cartons`.

    import plant/cartons

    fn main() {
      bytes = cartons.encode([[1000, 1002, 1004], [1005, 1006, 1001]])
      for position, serials in cartons.decode(bytes, max_shirts: 5_000_000) {
        Console.print("Carton {position} has {serials}.")
      }
    }

That prints:

    Carton 0 has [1000, 1002, 1004].
    Carton 1 has [1001, 1005, 1006].

A serial number is any u64. A carton's numbers may be given in any order, and come back ascending. A carton is named by its position, counting from 0. demo/main.stet is a longer example, which `stet build demo/main.stet -o tmp/demo` builds.

| Call | Fails with | When |
|-|-|-|
| `encode(cartons)` | `:in_two_cartons(serial, first, second)` | Two cartons list the same number. |
| | `:twice_in_one_carton(serial, carton)` | One carton lists a number twice. |
| `decode(bytes, max_shirts)` | `:damaged` | The checksum doesn't match. |
| | `:unknown_format(byte)` | The list is in a format that this version doesn't know. |
| | `:malformed` | The checksum matches, but the contents aren't a shipment. |
| | `:too_many_shirts(shirts, max_shirts)` | The list has more shirts than you allowed. |
| | `:too_many_cartons(cartons, max_shirts)` | The list has more cartons than that, which takes some empty ones. |

**Pass `max_shirts` unless you trust the sender.** There's no limit without it, and a few bytes can describe more shirts than fit in memory. It limits the number of cartons too, since even an empty one takes memory. The checksum catches accidents, and not forgery.

## How it works
1. The set of all the shipment's numbers is coded by placing its middle number within known bounds, and then each half in the same way. An unbroken bundle takes no bits.
2. A shirt can be packed only once, so each carton is coded by its shirts' ranks among those still unassigned. A counting tree turns shirts into ranks and back.
3. Each carton's ranks use the smaller of run coding and interpolative coding. A carton that has the lowest numbers still unassigned, and is as full as the one before, takes at most four bits. It takes a few more while a lower shirt is away in rework.

The top of cartons.stet describes the format, and coder/format.stet defines it for the proofs.

## Speed
Only two steps look at each shirt. `encode` starts by turning each carton into a few words of bits, with vector instructions, and `decode` ends by listing the numbers. All the rest works on whole runs of shirts. A large shipment is shared among the cores that are free, and the bytes are the same on any number of them.

These are the sizes and rough times for a million shirts on four cores, which test/million.stet prints:

| Shipment | Bits a shirt | Encode | Decode |
|-|-:|-:|-:|
| One line's, with 72 to a carton, 2% rejected and 1% reworked | 0.42 | 3 ms | 4 ms |
| The same, with each carton scanned in any order | 0.42 | 3 ms | 4 ms |
| Eight lines' | 0.69 | 3 ms | 3 ms |
| Assorted cartons of four sizes | 1.76 | 4 ms | 4 ms |
| One line's shirts, dealt to cartons at random | 14.22 | 45 ms | 120 ms |
| One shirt to a carton | 20.75 | 70 ms | 145 ms |
| All in one carton | 0.22 | 14 ms | 4 ms |
| Random 64-bit numbers | 59.79 | 115 ms | 140 ms |

On one core, as in a server's request, most take about twice as long. The script fails if a round trip takes about twice what one core needs, measured against a fixed job in the same run. bench/main.stet is the load that the package was tuned on. `stet build bench/main.stet -o tmp/bench` builds it, and its 180 round trips take about a second.

## What's proved, and what isn't
The claims are at the top of `encode` and `decode`, and in proved.stet. They're about the tuned code itself, with its vector passes, its trees and its work side by side. coder/proofs/ has most of the lemmas.

Proved, whenever `encode` returns or refuses:
- **Each carton decodes to exactly its own numbers,** ascending, and the cartons keep their order, as long as `max_shirts` allows the shipment.
- **A shipment is refused just when it lists a number twice,** however far apart the two are. The refusal is about the lowest such number. It names the first two cartons that list it, or else the one carton, which does list it twice.
- **Each carton uses the smaller of run coding and interpolative coding,** and run coding in a tie. The bytes are those that coder/format.stet defines. Each run in that coding is consecutive, and as long as it can be.

Proved of `decode`, for any bytes, even forged ones:
- It ends, and doesn't panic.
- It never puts a shirt in two cartons, or twice in one, and never returns more than `max_shirts` shirts or cartons. It checks both counts before it decodes either.

Where the proofs stop:
- They assume that memory doesn't run out, so you still need `max_shirts`. They also leave out running out of stack, in a recursion down a tree that's proved to have at most 16 levels.
- They say nothing of how long a call takes.
- They take on trust the claims of Stet's own libraries, and that work on several cores gives what it would in turn.
- That `encode` doesn't panic isn't proved. The loops that sort, rank and write the shirts are proved to end.

Only tested:
- That `encode` doesn't panic, and that coder/format.stet is the format that the comments describe. The bytes are compared with those of a plain encoder that shares no code with the package, on every packing of six shirts in three cartons, on generated shipments and on made-up plants. The million-shirt shipments above are run on several cores, and have to read back, with the checksums that the package's first version wrote.
- Which lists `decode` refuses, and with which reason. A list with a flipped bit or a missing end is refused. Forged lists are read or refused just as a plain decoder does, and test/forged.stet tries ones that are long enough for the decoder's stages to run side by side.
- The speed.

Checked at run time: `encode` never assigns a shirt twice, a carton's ranks ascend and stay below the number of shirts that are left, and none of its indexes or sums goes out of range. A failed check would be a bug, and would panic.

`stet add` counts some guards and loops as unproved, since it doesn't look at the claims. All those loops are proved to end, and no guard can fail in `decode`. After a change to the proofs, run slow/importer.sh, which checks that a program with claims of its own can still import the package.
