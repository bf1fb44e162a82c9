// The server that knows the order of the compiler's builds.
import error
import json { Json }
import settings
import web
import ./retries

pub type BuildServer { api: web.Client }

// An id goes in the archive's paths, where these three would name something else.
pub type BuildId = Text where it != "" and it != "." and it != "..", "isn't a usable build id"

data Page is Json { builds: List<Build>, next: Text? }
data Build { id: BuildId }

pub fn at(url: Url) -> BuildServer {
  var api = web.Client { site: web.site(url), timeout: 30s, retry: retries.policy() }
  if settings.has("BUILDS_TOKEN") { api.auth = web.bearer_from_env("BUILDS_TOKEN", url) }
  BuildServer { api }
}

// Returns the id of every build, oldest first.
pub fn BuildServer.build_order(self) -> List<Text> {
  var ids = Set<Text>(), cursors = Set<Text>()
  var page = @api.get_json<Page>("/builds")
  loop {
    for build in page.builds {
      if not ids.add(build.id) { fail error.other("build {build.id} is listed twice") }
    }

    cursor = page.next else return ids.keys()
    if not cursors.add(cursor) { fail error.other("its pages go round in a circle") }
    page = @api.get_json<Page>("/builds?cursor={cursor}")
  }
}
