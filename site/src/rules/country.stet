// The country's towns, and how long an express takes between them.
import json { Json }

// A town lies `x` miles east and `y` miles south of the map's corner. Its `size` says how much mail
// it sends and receives, compared with the others.
pub table Town | title: Str  | x: Int | y: Int | size: Int {
  skerrow      | "Skerrow"   | 14     | 24     | 2
  glenorrin    | "Glenorrin" | 36     | 14     | 3
  kilbrack     | "Kilbrack"  | 33     | 38     | 4
  inverloy     | "Inverloy"  | 58     | 23     | 7
  carrick      | "Carrick"   | 57     | 46     | 3
  tarn         | "Tarn"      | 81     | 12     | 2
  ravenby      | "Ravenby"   | 81     | 34     | 4
  coldfell     | "Coldfell"  | 105    | 21     | 3
  whitsea      | "Whitsea"   | 129    | 11     | 3
  thornby      | "Thornby"   | 128    | 33     | 4
  holme        | "Holme"     | 153    | 21     | 2
  yarrow       | "Yarrow"    | 176    | 30     | 5
  fenwick      | "Fenwick"   | 153    | 44     | 5
  eastness     | "Eastness"  | 188    | 53     | 2
  dunwold      | "Dunwold"   | 164    | 64     | 3
  dovering     | "Dovering"  | 183    | 85     | 5
  ryemouth     | "Ryemouth"  | 159    | 90     | 2
  kingsmere    | "Kingsmere" | 135    | 77     | 13
  elmstead     | "Elmstead"  | 128    | 55     | 3
  millbeck     | "Millbeck"  | 104    | 45     | 8
  oakhurst     | "Oakhurst"  | 106    | 68     | 3
  lydport      | "Lydport"   | 101    | 90     | 4
  crewdon      | "Crewdon"   | 81     | 58     | 8
  ashwick      | "Ashwick"   | 78     | 79     | 3
  wexcombe     | "Wexcombe"  | 56     | 68     | 4
  saltley      | "Saltley"   | 52     | 89     | 4
  trewin       | "Trewin"    | 32     | 76     | 2
  penhallow    | "Penhallow" | 12     | 87     | 3
}

pub Town is Json

pub const town_count = Town.all.size

// Time is counted in ticks. Sixty of them pass in a second of the viewer's time.
const ticks_per_mile = 14.0

pub fn running_time(from: Town, to: Town) -> Int {
  claim 0 <= result <= 10_000

  miles = F64((from.x - to.x).pow(2) + (from.y - to.y).pow(2)).sqrt()
  (miles * ticks_per_mile).to_int_clamped()
}

expect running_time(:tarn, :ravenby) == 22 * 14

test "no two towns crowd each other on the map" (a: Town, b: Town) {
  expect a == b or running_time(a, b) >= 20 * 14
}
