// The library ignores a query parameter or a body that a handler doesn't read, so a request could
// be carried out without part of what it asked. A handler takes these as parameters to refuse
// those.
import error
import json { Json }
import url
import server/http

// The query may have the fields of `Wanted`, and nothing else.
pub type Only<Wanted> {}
pub type NoQuery = Only<()>

pub Only<Wanted: record of Any> is http.Input {
  source = :request
  fn read(request: http.Request, _name: Str) -> Only<Wanted> {
    check_query(request, names_of<Wanted>())
    Only {}
  }
}

// Like Only, but a list also takes `after` and `limit`.
pub type OnlyPaging<Wanted = ()> {}

pub OnlyPaging<Wanted: record of Any> is http.Input {
  source = :request
  fn read(request: http.Request, _name: Str) -> OnlyPaging<Wanted> {
    check_query(request, names_of<Wanted>() + ["after", "limit"])
    OnlyPaging {}
  }
}

fn names_of<Wanted: record of Any>() -> List<Text> {
  var names = List<Text>()
  for part in Wanted { names.push(part.name) }
  names
}

fn check_query(request: http.Request, allowed: [Text]) {
  (_, query) = request.target().cut('?')
  for param in url.parse_query(query else return) {
    if not allowed.has(param.name) {
      fail error.with_field(error.bad_request("isn't a parameter of this route"), param.name)
    }
  }
}

// The body may only be empty, or `{}`. It isn't an `http.Body`, since a GET can't take one of
// those.
pub type NoBody {}

data EmptyObject is Json {}

pub NoBody is http.Input {
  source = :request
  fn read(request: http.Request, _name: Str) -> NoBody {
    body = request.any_sent().body()
    if not body.is_empty() {
      _ = json.decode_strict<EmptyObject>(body) catch _ {
        fail error.bad_request("This route takes no body.")
      }
    }

    NoBody {}
  }
}
