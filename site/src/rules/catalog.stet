// What the shop stocks. The parts are made up, with lofts, lengths and weights typical of real
// ones.
import json { Json }

// Lofts are counted in half degrees and lengths in quarter inches, which are the steps that a
// workshop builds to.
pub type HalfDegrees = Int
pub type QuarterInches = Int

pub table Family | plural: Str     | stock_shaft: Shaft {
  driver         | "Drivers"       | :graphite_60
  wood           | "Fairway woods" | :graphite_60
  hybrid         | "Hybrids"       | :graphite_75
  iron           | "Irons"         | :steel_105
  wedge          | "Wedges"        | :steel_105
  putter         | "Putters"       | :steel_120
}

// What's stamped on a club's sole. `length` is its standard length, and `grams` is its head's
// weight.
pub table Stamp | mark: Str | title: Str       | family: Family | length: QuarterInches | grams: Int {
  driver        | "Dr"      | "Driver"         | :driver        | 181                   | 196
  wood_3        | "3W"      | "3-wood"         | :wood          | 172                   | 213
  wood_4        | "4W"      | "4-wood"         | :wood          | 171                   | 215
  wood_5        | "5W"      | "5-wood"         | :wood          | 169                   | 220
  wood_7        | "7W"      | "7-wood"         | :wood          | 167                   | 224
  wood_9        | "9W"      | "9-wood"         | :wood          | 165                   | 229
  hybrid_3      | "3H"      | "3-hybrid"       | :hybrid        | 162                   | 232
  hybrid_4      | "4H"      | "4-hybrid"       | :hybrid        | 160                   | 237
  hybrid_5      | "5H"      | "5-hybrid"       | :hybrid        | 158                   | 243
  hybrid_6      | "6H"      | "6-hybrid"       | :hybrid        | 156                   | 248
  iron_3        | "3i"      | "3-iron"         | :iron          | 156                   | 241
  iron_4        | "4i"      | "4-iron"         | :iron          | 154                   | 247
  iron_5        | "5i"      | "5-iron"         | :iron          | 152                   | 254
  iron_6        | "6i"      | "6-iron"         | :iron          | 150                   | 260
  iron_7        | "7i"      | "7-iron"         | :iron          | 148                   | 267
  iron_8        | "8i"      | "8-iron"         | :iron          | 146                   | 274
  iron_9        | "9i"      | "9-iron"         | :iron          | 144                   | 281
  pitching      | "PW"      | "Pitching wedge" | :iron          | 143                   | 286
  gap           | "GW"      | "Gap wedge"      | :wedge         | 142                   | 293
  sand          | "SW"      | "Sand wedge"     | :wedge         | 141                   | 298
  lob           | "LW"      | "Lob wedge"      | :wedge         | 140                   | 302
  putter        | "Pt"      | "Putter"         | :putter        | 136                   | 325
}

// `bend_limit` is how far a head may be bent from its stock loft, in either direction. Soft forged
// steel takes more than a casting does, and a bonded wood takes none.
pub table Model | title: Str    | bend_limit: HalfDegrees {
  adjustable    | "Adjustable"  | 3
  bonded        | "Bonded"      | 0
  rescue        | "Rescue"      | 2
  cavity        | "Cast cavity" | 2
  forged        | "Forged"      | 4
  milled        | "Milled"      | 2
}

pub table Head      | stamp: Stamp | model: Model | loft: HalfDegrees {
  driver_9          | :driver      | :adjustable  | 18
  driver_10         | :driver      | :adjustable  | 21
  driver_12         | :driver      | :adjustable  | 24
  wood_3            | :wood_3      | :bonded      | 30
  wood_3_adjustable | :wood_3      | :adjustable  | 30
  wood_4            | :wood_4      | :bonded      | 33
  wood_5            | :wood_5      | :bonded      | 36
  wood_5_adjustable | :wood_5      | :adjustable  | 36
  wood_7            | :wood_7      | :bonded      | 42
  wood_9            | :wood_9      | :bonded      | 48
  hybrid_3          | :hybrid_3    | :rescue      | 38
  hybrid_4          | :hybrid_4    | :rescue      | 44
  hybrid_5          | :hybrid_5    | :rescue      | 50
  hybrid_6          | :hybrid_6    | :rescue      | 56
  cavity_4          | :iron_4      | :cavity      | 42
  cavity_5          | :iron_5      | :cavity      | 48
  cavity_6          | :iron_6      | :cavity      | 54
  cavity_7          | :iron_7      | :cavity      | 62
  cavity_8          | :iron_8      | :cavity      | 70
  cavity_9          | :iron_9      | :cavity      | 78
  cavity_pitching   | :pitching    | :cavity      | 88
  forged_3          | :iron_3      | :forged      | 42
  forged_4          | :iron_4      | :forged      | 48
  forged_5          | :iron_5      | :forged      | 54
  forged_6          | :iron_6      | :forged      | 60
  forged_7          | :iron_7      | :forged      | 68
  forged_8          | :iron_8      | :forged      | 76
  forged_9          | :iron_9      | :forged      | 84
  forged_pitching   | :pitching    | :forged      | 92
  wedge_48          | :gap         | :forged      | 96
  wedge_50          | :gap         | :forged      | 100
  wedge_52          | :gap         | :forged      | 104
  wedge_54          | :sand        | :forged      | 108
  wedge_56          | :sand        | :forged      | 112
  wedge_58          | :lob         | :forged      | 116
  wedge_60          | :lob         | :forged      | 120
  putter            | :putter      | :milled      | 6
}

// `kick` is how many degrees higher than usual the shaft launches the ball.
pub table Shaft | title: Str               | is_steel: Bool | grams: Int | kick: F64 {
  graphite_50   | "Graphite 50 g, soft"    | false          | 50         | 0.8
  graphite_60   | "Graphite 60 g, regular" | false          | 60         | 0.3
  graphite_75   | "Graphite 75 g, firm"    | false          | 75         | 0.0
  graphite_85   | "Graphite 85 g, stiff"   | false          | 85         | -0.5
  steel_95      | "Steel 95 g, soft"       | true           | 95         | 0.4
  steel_105     | "Steel 105 g, regular"   | true           | 105        | 0.0
  steel_120     | "Steel 120 g, stiff"     | true           | 120        | -0.7
}

pub Head is Json
pub Shaft is Json

pub fn Shaft.fits(self, head: Head) -> Bool {
  match head.stamp.family {
    :driver | :wood => not @is_steel
    :putter => @is_steel
    :hybrid | :iron | :wedge => true
  }
}
