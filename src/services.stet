// Where the two services are, and how one call is sent to them.
import web
import ./checklist { Kind, Service }

pub type Attempts = Int where it >= 1, "must be at least 1"

pub data Services {
  weight_lashing: web.Site,
  dangerous_goods: web.Site,
  timeout: Duration,  // for each attempt
  max_attempts: Attempts,
}

fn Services.site(self, service: Service) -> web.Site {
  match service {
    :weight_lashing => @weight_lashing
    :dangerous_goods => @dangerous_goods
  }
}

// Returns where the service's calls go. That may hold a key, so it mustn't be shown or saved.
pub fn Services.address(self, service: Service) -> Text {
  site = @site(service)
  base = site.address_of("/checks") else panic("any site may have this path")
  "{base}?{site.own_query()}"
}

pub fn Services.send(self, kind: Kind, question: Str) -> web.SendResult {
  call = web.Request {
    method: "POST",
    body: :json(question),
    effect: :once,  // Only `retries.ask` may repeat the call, since it counts the attempts.
    timeout: @timeout,
    truncate_body: true,  // This keeps an error's status and Retry-After if its body breaks off.
    allow_close_delimited: true,  // An answer's JSON shows whether it's whole.
  }

  site = @site(kind.service)

  // Without `connect_timeout`, a TLS handshake would get only 10 s.
  service = web.Client { site, network: web.Network { reuse: :never, connect_timeout: @timeout } }
  match kind {
    :stack_weight => service.send("/checks/stack-weight", call)
    :lashing => service.send("/checks/lashing", call)
    :segregation => service.send("/checks/segregation", call)
  }
}
