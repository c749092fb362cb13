// All that's settled before a match. As a short code, it can be sent in a link.
import ./rivals { Rival }
import ./schedule { Format }

pub data Fixture { format: Format, rival: Rival, seed: u32 }

pub fn Fixture.code(self) -> Text { "{@format.name}-{@rival.name}-{@seed}" }

pub proof fn code_reads_back(fixture: Fixture) { claim from_code(fixture.code()) == fixture }

pub fn from_code(code: Str) -> Fixture? {
  [format, rival, seed] = code.split('-').list() else return none
  Fixture {
    format: try Format.from_name(format),
    rival: try Rival.from_name(rival),
    seed: try u32.of(try seed.to_int()),
  }
}
