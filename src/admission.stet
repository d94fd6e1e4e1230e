// What every request but /healthz goes through on the way to its route.
import server/http
import ./access { Caller }
import ./queries

pub data Admission {}

pub Admission is http.Order<Caller> {
  fn answer(
    self,
    edit arrived: http.Arrived<Caller>,
    steps: http.OrderSteps<Caller>,
  ) -> http.Response {
    arrived.require_path()
    route = arrived.require_route()
    arrived.require_caller()
    queries.refuse_unknown_names(arrived.request(), route, arrived.pattern(route))
    arrived.run(steps, route)
  }
}
