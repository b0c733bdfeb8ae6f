// The other side's portal, whose API is in README.md. Every call is safe to repeat.
import error
import json { Json }
import web
import ./texts

pub type Portal { api: web.Client }

pub fn from_env() -> Portal {
  api = web.from_env(url: "PORTAL_URL", bearer: "PORTAL_TOKEN")
  retry = web.Retry { statuses: [429, 500, 502, 503, 504], first_delay: 500ms }
  Portal { api: web.Client { ..api, timeout: 30s, retry } }
}

pub data Release { revision: Int, sha256: Text, first_page: Int, last_page: Int }
pub Release is Json

// Returns what the other side can read as this volume, if anything.
pub fn Portal.current_release(self, volume: Str) -> Release? {
  @api.get_json<Release>("/volumes/{volume}/release") catch error.Error { cause: :missing, .. } {
    none
  }
}

// Allows for a line as slow as 50 KB a second.
fn transfer_time(contents: [u8]) -> Duration { 30s + 1s * (contents.size / 50_000) }

// An upload is named by its hash, so one that arrives late can't replace a newer one.
pub fn Portal.upload(self, volume: Str, contents: [u8]) {
  call = web.Request {
    method: "PUT",
    body: :bytes("text/plain; charset=utf-8", contents),
    timeout: transfer_time(contents),
  }

  _ = @api.request("/volumes/{volume}/uploads/{texts.digest(contents)}", call)
}

// Reads an upload back, and returns the hash by which it can be released.
pub fn Portal.verify(self, volume: Str, contents: [u8]) -> Text {
  claim if succeeds {
    any web.Client.request(_, _, _) returned response { response.body == contents }
  }

  claim if succeeds { texts.is_named(contents, result) }

  digest = texts.digest(contents)

  // The extra room is for the body of an error.
  call = web.Request { max_body: contents.size + 65_536, timeout: transfer_time(contents) }
  if @api.request("/volumes/{volume}/uploads/{digest}", call).body != contents {
    fail error.other("the portal's copy differs from what was uploaded")
  }

  digest
}

pub fn Portal.release(self, volume: Str, release: Release) {
  call = web.Request { method: "PUT", body: :json(json.encode(release)) }
  if @api.request("/volumes/{volume}/release", call).parse_json<Release>() != release {
    fail error.other("the portal confirmed some other release")
  }
}
