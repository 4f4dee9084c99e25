// Hands the queued notices to the mail relay, in order and at a limited pace.
import error
import smtp
import server/backend { ServerZone }
import server/jobs { Queue }
import server/mail
import server/rate
import server/slots
import ./mail_settings { Mailer }
import ./notice_wording
import ./notices { Notice, Notices }
import ./pickup_day
import ./state { database }

// Sends notices until the server stops. account_mail logs what's wrong with the settings.
pub fn send_all() {
  (mailer, site_url) = (mail_settings.mailer(), mail_settings.site_url()) catch _ { return }
  zone = backend.server_zone() catch _ { return }
  Notices {}.run_calls(database, :one_peer, job => {
    in_turn(job.value, () => send(mailer, site_url, zone, job.value))
  })
}

fn send(mailer: Mailer, site_url: Href, zone: ServerZone, notice: Notice) {
  member = database.members().get(notice.recipient_id) else return
  if member.disabled { return }
  address = smtp.Address.parse_international(member.name) else return
  offer = database.state().offers.get(notice.offer_id) else panic("offers are never deleted")
  if not notice.applies(offer, pickup_day.today(Clock.now(), zone)) { return }

  message = smtp.Mail {
    sender: smtp.Mailbox { name: "Too Many Zucchini", address: mailer.sender },
    to: [smtp.Mailbox { name: "", address }],
    subject: notice_wording.subject(database.state(), offer),
    text: notice_wording.body(database.state(), database.members(), offer, notice, site_url),
  }

  send_paced(mailer, notice.thread(), message)
}

const mail_in_flight = slots.Limit { name: "notices", max_per_key: 1 }

// One person's mails about an offer are worded and sent one at a time, so that none overtakes an
// earlier one. A job doesn't wait here for its turn, since it would take up one of the few tries
// that the queue makes at once.
fn in_turn(notice: Notice, word_and_send: fn() fails error.Error) {
  key = "{notice.offer_id}/{notice.recipient_id}"
  if slots.try_run(mail_in_flight, key, word_and_send) is none { fail jobs.again_in(1s) }
}

// A grower's changes cause mail, so without this they could flood anyone who had asked them.
const mail_per_thread = rate.Rate { name: "notices", n: 1, per: 1h, burst: 5 }

// A try that the relay refuses isn't counted.
fn send_paced(mailer: Mailer, thread: Str, take message: smtp.Mail) {
  receipt = rate.try_charge(mail_per_thread, thread, 1) else fail jobs.again_in(5m)
  with mail.Transport = mailer.relay {
    jobs.require_sent(mail.try_send("", message)) catch failure {
      rate.refund(mail_per_thread, take receipt)
      fail failure
    }
  }

  rate.commit(take receipt)
}
