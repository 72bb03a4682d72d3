// The libraries that the tests of whole commands share.
import codec

// `summary` is what `index` prints for it.
pub data Library { summary: Text, text: Text }

pub const salts =
  "[Halite]\n2.821 100\n1.994 55\n1.628 15\n3.258 13\n[Sylvite]\n3.146 100\n2.224 59\n"

pub const other_library = "[Other]\n2.821 100\n1.994 80\n"

// The program's first version made this from `salts`.
pub const old_salts_index: List<u8> = codec.from_base64(
  "iVBPV0RFUgECAAAAIgAAAAZIYWxpdGWYfw/MHDfOQGSSIg0HU3lsdml0ZeCtATuESGQA"
    + "AAAAEwAAACIAAAC3DgT8DQEAgQEH/A0BADsBADME2w4BARIL/A0BADsBAIEBAQCWa3A7"
) else panic("it's base64")

// Five of its peaks are left out. Quartz's 2.237 is exactly 0.5%, and Flake needs a faint one.
pub const calculated = Library {
  summary: "Indexed 3 substances in 1,934 bytes.\nLeft out 5 very faint peaks.\n",
  text: """
    # Made-up values, as a calculated library might give them.
    [Quartz, SiO2]
    4.257 220
    3.342 1000
    2.821 4
    2.457 80
    2.237 5
    1.994 4.9
    1.818 140
    1.628 0.1

    [Halite, NaCl]
    2.821 100
    1.994 55
    1.628 15

    [Flake, no. 3]
    6.150 100
    1.538 0.3
    2.050 0.3
    3.075 0.1

    """,
}

// Each has peaks beyond the end of a short scan.
pub const minerals = Library {
  summary: "Indexed 4 substances in 1,667 bytes.\n",
  text: """
    # Approximate values. The last peak of halite is made up.
    [Quartz, SiO2]
    4.257 22
    3.342 100
    2.457 8
    2.282 8
    2.237 4
    2.127 6
    1.818 14
    1.542 9

    [Halite, NaCl]
    3.258 13
    2.821 100
    1.994 55
    1.628 15
    0.705 2

    [Corundum, Al2O3]
    3.479 75
    2.552 90
    2.379 40
    2.085 100
    1.740 45
    1.601 80
    1.404 30
    1.374 50

    [Fluorite, CaF2]
    3.153 94
    1.931 100
    1.647 35
    1.366 12

    """,
}

// Two substances answer to "Quartz", and gold and silver look alike.
pub const standards = Library {
  summary: "Indexed 6 substances in 2,019 bytes.\n",
  text: """
    # Approximate values.
    [Quartz, SiO2]
    4.257 22
    3.342 100
    2.457 8
    1.818 14
    1.542 9
    1.375 7

    [Quartz, SiO2, heated]
    4.270 22
    3.352 100
    2.465 8
    1.823 14
    1.547 9
    1.379 7

    [Corundum, Al2O3]
    3.479 75
    2.552 90
    2.379 40
    2.085 100
    1.740 45
    1.601 80
    1.374 50

    [Calcite, CaCO3]
    3.860 12
    3.035 100
    2.495 14
    2.285 18
    2.095 18
    1.913 17

    [Gold, Au]
    2.355 100
    2.039 52
    1.442 32
    1.230 36

    [Silver, Ag]
    2.359 100
    2.044 40
    1.445 25
    1.231 26

    """,
}

// Two substances answer to "Titania", six spinels look alike, and Edge has a very faint peak.
pub const crowded = Library {
  summary: "Indexed 10 substances in 1,682 bytes.\nLeft out 1 very faint peak.\n",
  text: """
    # Approximate or made-up values.
    [Halite, NaCl]
    3.258 13
    2.821 100
    1.994 55
    1.628 15

    [Titania, anatase]
    3.520 100
    2.378 20
    1.892 35
    1.700 20

    [Titania, rutile]
    3.247 100
    2.487 50
    2.188 25
    1.687 60

    [Edge]
    3.2800 100
    1.9900 60
    1.2000 30
    1.1000 0.2

    [Spinel F]
    2.977 30
    2.542 100
    1.621 30
    1.490 40

    [Spinel E]
    2.975 30
    2.540 100
    1.620 30
    1.489 40

    [Spinel D]
    2.973 30
    2.538 100
    1.619 30
    1.488 40

    [Spinel C]
    2.971 30
    2.536 100
    1.618 30
    1.487 40

    [Spinel B]
    2.969 30
    2.534 100
    1.617 30
    1.486 40

    [Spinel A]
    2.967 30
    2.532 100
    1.616 30
    1.485 40

    """,
}

const example_minerals: [u8] = embed "../examples/minerals.txt"

// Each was saved with a byte order mark.
const own_libraries =
  "\u{feff}# Our own\r\n[Silicon, Si]\r\n3.1355 100\r\n1.9201 55\r\n1.6375 30\r\n"
    + "\u{feff}[Salt, first]\n3.865 100\n1.927 56\n1.504 20\n1.504 30\n1.504 9\n"
    + "[Salt, second]\n3.865 100\n1.927 56\n1.504 9\n1.504 30\n1.504 20\n"

// README.md's library, with two more joined onto its end.
pub const joined = Library {
  summary: "Indexed 19 substances in 3,790 bytes.\n",
  text: concat([example_minerals, own_libraries]).into_text() else panic("both are UTF-8"),
}
