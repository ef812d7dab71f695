// The library ignores a query parameter or a body that a handler doesn't read, so a request could
// be carried out without part of what it asked. A handler takes these as parameters to refuse
// those.
import error
import json { Json }
import url
import server/http
import server/owned
import ./model/ids { CarId }

// The query may have the parameters of `Filter` and `Paging`, and no others. A stray one is refused
// ahead of a bad body or path, so this is a handler's first input. Their values are judged after
// those, by `filter` and then `paging`, so a handler calls these before it does anything else.
pub type Query<Filter: http.Input, Paging: http.Input = NoFields> {
  for_filter: http.Later<Filter>,
  for_paging: http.Later<Paging>,
}

pub type NoQuery = Query<NoFields>
pub type ListQuery<Filter: http.Input = NoFields> = Query<Filter, owned.Wanted<100>>

pub data NoFields is http.Query {}
pub data ByCar is http.Query { car: CarId? = none }

pub Query<Filter: http.Input + Parameters, Paging: http.Input + Parameters> is http.Input {
  source = :request
  fn read(request: http.Request, _name: Str) -> Query<Filter, Paging> {
    check_query(request, Filter.names() + Paging.names())
    sent = request.any_sent()
    Query {
      for_filter: sent.read<http.Later<Filter>>(),
      for_paging: sent.read<http.Later<Paging>>(),
    }
  }
}

pub fn Query.filter(self) -> Filter { @for_filter.read() }
pub fn Query.paging(self) -> Paging { @for_paging.read() }

pub trait Parameters { names() -> List<Text> uses nothing }

// Its fields are private to the library.
pub owned.Wanted<most> is Parameters {
  fn names() -> List<Text> { ["after", "limit"] }
}

every record of Any is Parameters {
  fn names() -> List<Text> {
    var names = List<Text>()
    for part in Self { names.push(part.name) }
    names
  }
}

fn check_query(request: http.Request, allowed: [Text]) {
  (_, query) = request.target().cut('?')
  for param in url.parse_query(query else return) {
    if not allowed.has(param.name) {
      fail error.with_field(error.bad_request("isn't a parameter of this route"), param.name)
    }
  }
}

// The body may only be empty, or `{}`. It isn't an `http.Body`, since a GET can't take one of
// those.
pub type NoBody {}

data EmptyObject is Json {}

pub NoBody is http.Input {
  source = :request
  fn read(request: http.Request, _name: Str) -> NoBody {
    body = request.any_sent().body()
    if not body.is_empty() {
      _ = json.decode_strict<EmptyObject>(body) catch _ {
        fail error.bad_request("This route takes no body.")
      }
    }

    NoBody {}
  }
}
