// What the nodes send each other. Any message may be lost, delayed or repeated.
import ./bales { Bale, Time }

// A line's promise that every bale weighed before `time` is among its first `bale_count`, which it
// has already sent. The count is how the aggregator tells whether they've all arrived.
pub data Watermark { time: Time, bale_count: Size }

// From a line to the aggregator. With no bales, it's just a sign of life and a new watermark.
pub data Report { line: Size, bales: List<Bale>, watermark: Watermark }
  where every bale in bales { bale.line == line and bale.number < watermark.bale_count }

// From the aggregator to a line: its first `bale_count` bales are saved, and needn't be sent again.
// `watermark_time` is that of the report that it answers, or an earlier one if that doesn't count
// yet. So a receipt for one report can't be taken for a later one's.
pub data Receipt { line: Size, bale_count: Size, watermark_time: Time }
