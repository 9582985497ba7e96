test "a bale is new only once, in whatever order it comes" {
  var inbox = Inbox.new()
  expect [2, 2, 0, 0, 1, 2].map(number => inbox.add_bale(number))
    == [true, false, true, false, true, false]
  expect inbox.first_gap == 3
}

test "a watermark that overtakes its bales waits for the last of them" {
  var inbox = Inbox.new()
  inbox.add_watermark(Watermark { time: 100, bale_count: 2 })
  inbox.add_watermark(Watermark { time: 200, bale_count: 3 })
  _ = inbox.add_bale(1)
  expect inbox.watermark.time == 0
  _ = inbox.add_bale(0)
  expect inbox.watermark.time == 100
  _ = inbox.add_bale(2)
  expect inbox.watermark.time == 200
}

type Number = Int where 0 <= it <= 4
type Arrival = bale(Number) | watermark(time: u8, bale_count: Number)

test "the watermark that counts is the latest whose bales are all here" (arrivals: List<Arrival>) {
  var inbox = Inbox.new(), numbers = List<Int>(), watermarks = List<Watermark>()
  for arrival in arrivals {
    match arrival {
      :bale(number) => {
        expect inbox.add_bale(number) == not numbers.has(number)
        numbers.push(number)
      }
      :watermark(time, bale_count) => {
        inbox.add_watermark(Watermark { time, bale_count })
        watermarks.push(Watermark { time, bale_count })
      }
    }

    covered = watermarks.filter(mark => every n in 0..mark.bale_count { numbers.has(n) })
    expect inbox.watermark.time == (covered.map(mark => mark.time).max() else 0)
  }
}
