// The routes for a researcher's digests.
part privacy

import error
import json { Json }
import multipart
import server/attachments
import server/http { Created, Reply, Request, Response, SignedIn }
import server/private_rows { Private }
import server/rules
import server/verbs { Verbs }
import ./access { Viewer }
import ./copies
import ./digesting
import ./matching { Tolerance }
import ./modifications
import ./search
import ./state { Delivery, Digest, Failure, State, database }
import ./uploads

pub fn add_routes(edit router: http.Router<Text>) {
  router.read("GET /digests", list)
  router.read("GET /digests/:name", show)
  router.stream("GET /digests/:name/matches", download_matches)
  router.stream("GET /digests/:name/sequences", download_sequences)
  router.stream("GET /digests/:name/masses", download_masses)

  // Saving or removing the largest working copy takes more than the usual CPU time.
  router.with(http.Options { cpu: 10s, time_limit: 5m }, slow => {
    slow.with(
      http.Options { max_body: uploads.max_bytes },
      it => it.write("PUT /digests/:name", create),
    )
    slow.write("DELETE /digests/:name", delete)
  })
}

type Status = waiting | done | failed

// What a client is told about a digest.
data Summary is Json {
  name: Text,
  submitted_at: Moment,
  missed_cleavages: Int,
  tolerance_ppm: Tolerance,
  ion: Text,
  fixed_modifications: List<Text>,
  variable_modifications: List<Text>,
  max_variable_modifications: Int,
  status: Status = :waiting,
  counts: search.Counts? = none,
  failure: Text? = none,
  email: Delivery,
}

fn summary(name: Str, digest: Digest) -> Summary {
  chemistry = digest.settings.chemistry
  asked = Summary {
    name,
    submitted_at: digest.submitted_at,
    missed_cleavages: digest.settings.missed_cleavages,
    tolerance_ppm: digest.settings.tolerance,
    ion: chemistry.ion.label,
    fixed_modifications: modifications.labels(chemistry.fixed),
    variable_modifications: modifications.labels(chemistry.variable),
    max_variable_modifications: chemistry.shift_limit,
    email: digest.delivery,
  }

  match digest.outcome {
    none => asked
    some(:done(report)) => Summary { ..asked, status: :done, counts: report.counts }
    some(:failed(failure)) => Summary { ..asked, status: :failed, failure: code_of(failure) }
  }
}

table code_of(failure: Failure) -> Str {
  :too_many_matches     => "too_many_matches"
  :over_quota           => "over_quota"
  :unreadable_upload(_) => "unreadable_upload"
}

type PageSize = Int where 1 <= it <= 200
data Wanted is http.Query { from: Text = "", limit: PageSize = 50 }

data Listing { digests: List<Summary>, next: Text? }
Listing is Json { writes_null = true }

fn list(caller: SignedIn<Text>, request: Request, wanted: Wanted) -> Listing {
  database.read(request, state => listing(state, access.viewer_for(caller), wanted))
}

fn listing(state: State, viewer: Viewer, wanted: Wanted) -> Listing {
  // Each is one of the viewer's own. Which ones are on a page, and its `next`, are only tested.
  claim every listed in result.digests {
    access.find_digest(state, viewer, listed.name) is some(digest)
      and listed == summary(listed.name, digest)
  }

  rows = state.digests.all().under(viewer.researcher())
  page = rows.page(wanted.from, wanted.limit, ((_, name), stored) => {
    (copy name, try access.read_digest(viewer, stored))
  })

  Listing { digests: page.items.map(((name, digest)) => summary(name, digest)), next: page.next }
}

// Every route that shows, downloads or deletes a digest finds it here, for privacy.stet to cover.
fn look_up(state: State, viewer: Viewer, name: Str) -> Digest {
  error.found(access.find_digest(state, viewer, name))
}

fn own_digest(caller: SignedIn<Text>, request: Request, name: Str) -> Digest {
  database.read(request, state => look_up(state, access.viewer_for(caller), name))
}

fn show(caller: SignedIn<Text>, request: Request, name: Str) -> Summary {
  summary(name, own_digest(caller, request, name))
}

fn download_matches(caller: SignedIn<Text>, edit out: http.Stream, request: Request, name: Str) {
  some(:done(report)) = own_digest(caller, request, name).outcome
    else fail error.conflict("this digest is waiting or has failed", code: "no_results")
  attachments.send(
    request,
    database.upload_folder(),
    report.file,
    "text/csv",
    "{name}.csv",
    edit out,
  )
}

fn download_sequences(caller: SignedIn<Text>, edit out: http.Stream, request: Request, name: Str) {
  file = own_digest(caller, request, name).sequences
  attachments.send(request, database.upload_folder(), file, "text/plain", "{name}.fasta", edit out)
}

fn download_masses(caller: SignedIn<Text>, edit out: http.Stream, request: Request, name: Str) {
  file = own_digest(caller, request, name).masses
  attachments.send(request, database.upload_folder(), file, "text/plain", "{name}.txt", edit out)
}

// Its files go with it, and a job that's waiting for it does nothing.
fn delete(caller: SignedIn<Text>, request: Request, name: Str) -> Response {
  database.write(request, caller, (state, tx) => {
    viewer = access.writer_for(tx)
    digest = look_up(state, viewer, name)
    copies.remove_all(edit state, viewer.ticket(name, digest))
    state.digests.remove(viewer.key(name))
    http.empty(204)
  })
}

// The researcher names the digest, so that a client that got no reply can safely send it again.
fn create(caller: SignedIn<Text>, request: Request, name: Str, body: multipart.Form) -> Response {
  uploads.check_name(name)
  upload = uploads.read(body)

  // The files are checked now, so that a mistake doesn't wait in line.
  request.compute(() => { _ = uploads.check_files(upload.sequences, upload.masses) })

  by = rules.caller(caller)
  contents = [upload.sequences, upload.masses]
  attachments.create_many(
    by,
    caller.id,
    database.upload_folder(),
    contents,
    database,
    (state, tx, files) => {
      viewer = access.writer_for(tx)
      digest = Digest {
        id: tx.new_id(),
        submitted_at: tx.now,
        settings: upload.settings,
        sequences: files[0],
        masses: files[1],
      }

      if access.find_digest(state, viewer, name) is some(earlier) {
        if asks_the_same(earlier, digest) { return http.json_of(200, summary(name, earlier)) }
        fail error.conflict("you have a different digest of that name", code: "name_taken")
      }

      state.digests.insert(viewer.key(name), Private(tx.user_id, digest))
      digesting.join_line(edit state, edit tx, viewer.ticket(name, digest), upload)
      Created(summary(name, digest)).respond()
    },
  )
}

fn asks_the_same(a: Digest, b: Digest) -> Bool {
  a.settings == b.settings
    and a.sequences.sha256 == b.sequences.sha256
    and a.masses.sha256 == b.masses.sha256
}
