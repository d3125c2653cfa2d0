// The picture and sound formats, and what the owner has said about who supports them.
import json { Json }

pub type Medium = picture | sound

// Within a medium, the formats go from the humblest to the best. That order only picks a fallback.
// Support for one format never implies support for another.
pub table Format | label: Str | medium: Medium {
  hd             | "1080p"    | :picture
  uhd            | "4K"       | :picture
  uhd_hdr        | "4K HDR"   | :picture
  uhd_120        | "4K 120Hz" | :picture
  stereo         | "Stereo"   | :sound
  surround       | "5.1"      | :sound
  lossless       | "7.1"      | :sound
  atmos          | "Atmos"    | :sound
}

pub Format is Json

pub fn Medium.formats(self) -> List<Format> { Format.all.filter(format => format.medium == self) }

pub fn Format.is_humbler_than(self, other: Format) -> Bool {
  @medium == other.medium and Int(self) < Int(other)
}

// The formats to settle for when this one can't be had, with the best first.
pub fn Format.fallbacks(self) -> List<Format> {
  Format.all.filter(other => other.is_humbler_than(self)).reversed()
}

pub table Connector | label: Str {
  hdmi              | "HDMI"
  optical           | "Optical"
  coaxial           | "Coaxial"
  rca               | "RCA"
  component         | "Component"
}

pub Connector is Json

// What a kind of plug could carry at best. This only ever rules a format out.
pub table could_carry(connector: Connector, format: Format) -> Bool {
  :hdmi                | _                    => true
  :optical or :coaxial | :stereo or :surround => true
  :rca                 | :stereo              => true
  :component           | :hd                  => true
  _                    | _                    => false
}

pub fn Connector.formats(self) -> List<Format> {
  Format.all.filter(format => could_carry(self, format))
}

pub type Answer = unknown | yes | no

// Something that a device may be able to do to a signal that it passes on.
pub type Skill = scale | convert(from: Connector, to: Connector)
pub Skill is Json

// A format that isn't in `stated` was left blank.
pub data Capabilities is Json { stated: Map<Format, Bool> = Map() }

pub fn Capabilities.answer(self, format: Format) -> Answer {
  claim (result == :unknown) == not @stated.has(format)
  claim (result == :yes) == (@stated.get(format) == true)

  is_supported = @stated.get(format) else return :unknown
  if is_supported { :yes } else { :no }
}

pub fn Capabilities.set(edit self, format: Format, answer: Answer) {
  claim @answer(format) == answer
  claim every other: Format {
    other == format or @answer(other) == (old self).answer(other)
  }

  if answer == :unknown {
    _ = @stated.swap_remove(format)
  } else {
    @stated[format] = answer == :yes
  }
}

// Says yes to `supported`, leaves `blank` unknown, and says no to the rest.
pub fn only(supported: [Format], blank: [Format] = []) -> Capabilities {
  known = Format.all.filter(format => not blank.has(format))
  Capabilities { stated: Map.of(known, format => (format, supported.has(format))) }
}

expect Format.uhd_hdr.fallbacks() == [:uhd, :hd]
expect Format.stereo.fallbacks().is_empty()
expect Connector.optical.formats() == [:stereo, :surround]

test "a better format says nothing about a humbler one" {
  var capabilities = Capabilities {}
  capabilities.set(:uhd, :yes)
  expect capabilities.answer(:uhd) == :yes
  expect capabilities.answer(:hd) == :unknown
}
