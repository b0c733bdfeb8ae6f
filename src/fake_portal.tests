// A portal that follows README.md, and fails the test as soon as a release breaks a rule.
import codec
import json
import sha256
import server/scenarios { FakeResponse, PeerRequest, Peers }
import ./portal { Release }

pub data Published { release: Release, text: Text }

// What becomes of a request to release a volume.
pub type ReleaseFate = answered | refused | reply_lost

pub shared type FakePortal {
  pub uploads: Map<(Text, Text), Text> = Map(),  // by volume and hash
  pub released: Map<Text, Published> = Map(),
  pub offered: Set<Text> = Set(),        // the volumes that it has been asked to release
  pub secrets: List<Text> = ["Settle"],  // words that no release may have
  pub garbles_uploads: Bool = false,
  pub upload_ms: Int = 0,
  pub release_fate: ReleaseFate = :answered,
}

pub FakePortal is Peers {
  fn respond(edit self, request: PeerRequest) -> FakeResponse {
    if request.header("authorization") != "Bearer test-token" {
      return FakeResponse { status: 401 }
    }

    missing = FakeResponse { status: 404 }
    match request.route {
      ["PUT", "volumes", name, "uploads", hash] => {
        expect codec.hex(sha256.sha256(request.body)) == hash
        @uploads[(name, hash)] = if @garbles_uploads {
          request.body.lower_ascii()
        } else {
          request.body
        }

        FakeResponse { delay_ms: @upload_ms }
      }
      ["GET", "volumes", name, "uploads", hash] => FakeResponse {
        body: @uploads.get((name, hash)) else return missing,
      }
      ["GET", "volumes", name, "release"] => {
        current = @released.get(name) else return missing
        FakeResponse { body: json.encode(current.release) }
      }
      ["PUT", "volumes", name, "release"] => {
        release = json.try_decode<Release>(request.body) else return FakeResponse { status: 400 }
        @offered.add(name)
        failure = FakeResponse { status: 503 }
        if @release_fate is :refused { return failure }
        reply = if @release_fate is :reply_lost {
          failure
        } else {
          FakeResponse { body: request.body }
        }

        if @released.get(name) is some(current) {
          if current.release == release { return reply }
          if current.release.revision >= release.revision { return FakeResponse { status: 409 } }
        }

        text = @uploads.get((name, release.sha256)) else return missing
        expect not @secrets.any(secret => text.contains(secret))
        check_numbers(@released, name, text)
        check_range(release, text)
        @released[name] = Published { release, text }
        @uploads.retain((key, _) => key.0 != name)
        reply
      }
      else => missing
    }
  }
}

// Returns each sheet's heading and page number.
fn margins(volume: Str) -> List<(Text, Text)> {
  volume.trim_suffix("\u{c}").split('\u{c}').map(sheet => {
    lines = sheet.lines()
    ("{lines[0]}", "{lines[lines.size - 1].trim()}")
  })
}

fn check_range(release: Release, text: Str) {
  count = release.last_page - release.first_page + 1
  expect margins(text).map(sheet => sheet.1)
    == List.filled_by(count, at => "ACME-{(release.first_page + at).zero_pad(8)}")
}

fn check_numbers(released: Map<Text, Published>, name: Str, text: Str) {
  sheets = margins(text)
  if released.get(name) is some(earlier) {
    expect sheets == margins(earlier.text)
    return
  }

  pages_before = released.values().sum(volume => margins(volume.text).size)
  for at, (heading, number) in sheets {
    expect number == "ACME-{(pages_before + at + 1).zero_pad(8)}"
    if heading.cut_text("attached to ").1 is some(email) {
      expect sheets.any(sheet => sheet.1 == email)
    }
  }
}
