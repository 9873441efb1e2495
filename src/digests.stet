// The routes for a researcher's digests.
import json { Json }
import server/http { Request, SignedIn }
import server/verbs { Verbs }
import ./access
import ./state { Digest, database }

pub fn add_routes(edit router: http.Router<Text>) { router.read("GET /digests", list) }

// What a client is told about a digest.
data Summary is Json { name: Text, submitted_at: Moment }

fn summary(name: Str, digest: Digest) -> Summary {
  Summary { name, submitted_at: digest.submitted_at }
}

type PageSize = Int where 1 <= it <= 200
data Wanted is http.Query { from: Text = "", limit: PageSize = 50 }

data Listing { digests: List<Summary>, next: Text? }
Listing is Json { writes_null = true }

fn list(caller: SignedIn<Text>, request: Request, wanted: Wanted) -> Listing {
  database.read(request, state => {
    viewer = access.viewer_for(caller)
    rows = state.digests.all().under(viewer.researcher())
    page = rows.page(wanted.from, wanted.limit, ((_, name), stored) => {
      summary(name, try access.read_digest(viewer, stored))
    })

    Listing { digests: page.items, next: page.next }
  })
}
