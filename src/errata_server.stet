// The server of members' corrections. README.md describes what it sends.
import web
import ./errata { Correction }

pub type ErrataServer { api: web.Client }

pub fn ErrataServer.new(take api: web.Client) -> ErrataServer { ErrataServer { api } }

// Returns a motif's corrections, of every edition and status. A 404 is a failure and not an empty
// list, or a mistyped address would make every pattern look free of errata.
pub fn ErrataServer.corrections(self, motif: Str) -> List<Correction> {
  claim if succeeds { web.Client.get_json<List<Correction>> returned result }

  @api.get_json<List<Correction>>("/corrections/{web.path_safe(motif)}.json")
}
