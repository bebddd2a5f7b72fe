// Sends questions through the SMS gateway.
import json
import web
import ./events { Delivery }
import ./tally { Question }

pub type Gateway { api: web.Client }

// It's in doubt if the gateway may have got the question, but never replied. `pause` is how long it
// has asked to be left alone.
pub data Receipt { delivery: Delivery, is_in_doubt: Bool, pause: Duration }

pub fn Gateway.from_env() -> Gateway {
  Gateway { api: web.from_env(url: "SMS_URL", bearer: "SMS_TOKEN") }
}

// Makes one attempt. If its reply is lost, the key lets the gateway drop the next one.
pub fn Gateway.send(self, question: Question) -> Receipt {
  body = json.object().put("to", question.to).put("text", question.text).finish()
  call = web.Request {
    method: "POST",
    headers: [("idempotency-key", question.key)],
    body: :json(body),
    status_only: true,
  }

  reply = @api.send("/messages", call)
  delivery: Delivery = match web.verdict(call, reply) {
    :done(_) => :sent
    :give_up(e, _) | :retry(e) | :busy(e) | :outcome_unknown(e) => {
      Log.line("couldn't text {question.to}: {e}")

      // Any other failure, such as a wrong token, isn't about this text and may be put right.
      is_refused = reply.status() is some(400 | 422)
      if is_refused { :refused } else { :failed }
    }
  }

  is_in_doubt = reply is :lost(_) | :timed_out | :canceled(none)
  Receipt { delivery, is_in_doubt, pause: web.retry_wait(reply) }
}
