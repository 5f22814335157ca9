// A stylesheet cut open at its colors, so that nothing else can change when they're replaced.
import colors { Color }
import ./values { Written }

// One color value as it's written, and the text since the one before.
pub data Slot { before: Text, written: Text, color: Color }

// The palette goes after `head`.
pub data Template { head: Text, slots: List<Slot>, tail: Text }

pub spec fn as_written(slots: [Slot]) -> [u8] {
  slots.flat_map(slot => slot.before.bytes + slot.written.bytes)
}

// The colors have to be in order, and past the head.
pub fn cut(source: Str, head_size: Int, found: [Written]) -> Template {
  claim result.head.bytes + as_written(result.slots) + result.tail.bytes == source.bytes
  claim result.slots.size == found.size
  claim every i, value in found {
    result.slots[i].color == value.color
      and 0 <= value.start <= value.end <= source.size
      and result.slots[i].written.bytes == source.bytes[value.start..value.end]
  }

  var slots = List<Slot>(), done = head_size
  head = source[..head_size]
  for value in found {
    slots.push(Slot {
      before: source[done..value.start],
      written: source[value.start..value.end],
      color: value.color,
    })

    done = value.end
  }

  Template { head, slots, tail: source[done..] }
}
