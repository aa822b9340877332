// The colors that glass comes in.

pub table Hue | label: Str | red: Int | green: Int | blue: Int {
  lead        | "Lead"     | 24       | 17         | 26
  ruby        | "Ruby"     | 232      | 32         | 56
  orange      | "Orange"   | 255      | 116        | 24
  amber       | "Amber"    | 250      | 168        | 34
  gold        | "Gold"     | 255      | 218        | 70
  lime        | "Lime"     | 150      | 214        | 62
  jade        | "Jade"     | 22       | 170        | 104
  teal        | "Teal"     | 14       | 150        | 170
  sky         | "Sky"      | 96       | 204        | 246
  cobalt      | "Cobalt"   | 34       | 88         | 214
  midnight    | "Midnight" | 34       | 38         | 138
  violet      | "Violet"   | 126      | 60         | 204
  rose        | "Rose"     | 255      | 112        | 168
  pearl       | "Pearl"    | 255      | 244        | 220
}

const tone_count = 8
pub const glass_count = Hue.all.size * tone_count

// From the deepest to the palest.
pub type Tone = Int where 0 <= it < tone_count

// A hue and a tone, in one byte because a window has 786,432 grains.
pub type Glass = u8 where it < glass_count

pub const pure_tone = 4
pub const palest_tone = tone_count - 1

pub fn Hue.toned(self, tone: Tone) -> Glass { u8(Int(self) * tone_count + tone) }

pub fn hue_of(glass: Glass) -> Hue { Hue.all[Int(glass) / tone_count] }

claim every hue: Hue {
  every tone: Tone { hue_of(hue.toned(tone)) == hue }
}

// Returns an opaque pixel, with red in the lowest byte.
pub fn pixel_of(glass: Glass) -> u32 {
  claim result >> 24 == 0xff

  (hue, tone) = (hue_of(glass), Int(glass) % tone_count)
  0xff000000
    | (channel(hue.blue, tone) << 16)
    | (channel(hue.green, tone) << 8)
    | channel(hue.red, tone)
}

// A deep tone lets less light through, and a pale one is closer to white.
fn channel(level: Int, tone: Tone) -> u32 {
  steps = tone - pure_tone
  u32(level + if steps < 0 { level * steps / 11 } else { (255 - level) * steps / 11 })
}

expect pixel_of(Hue.ruby.toned(pure_tone)) == 0xff3820e8
