// The steps that scenes on a bad connection share.
import test_server { NetworkMode }
import test_tabs { BrowserTab }
import server/scenarios { wait }

// Each loses more tries than the page makes.
pub const lost_replies = NetworkMode.lost_reply(50)
pub const lost_requests = NetworkMode.lost_request(50)

pub const every_outage: List<NetworkMode> = [lost_replies, lost_requests, :offline]

pub const unsure = "This may or may not have been saved. Please check."

// The outage lasts until the scene calls `reconnect`.
pub fn press_unanswered(tab: BrowserTab, button: Str, outage: NetworkMode = lost_replies) {
  tab.set_network(outage)
  tab.click(button)
}

// After this the page is still waiting for its reply, but the dialog can be left.
pub fn wait_until_free_to_leave() { wait(31s) }

pub fn wait_until_given_up() { wait(1m) }

// Ends the outage, and gives a reply that the page is still waiting for time to come.
pub fn reconnect(tab: BrowserTab, and_wait: Duration = 1m) {
  tab.set_network(:ok)
  wait(and_wait)
}

// A whole outage, which ends once the page has given up on the save that `steps` began.
pub fn in_vain(tab: BrowserTab, outage: NetworkMode = lost_replies, steps: fn()) {
  tab.set_network(outage)
  steps()
  wait_until_given_up()
  tab.set_network(:ok)
}

pub fn press_in_vain(tab: BrowserTab, button: Str, outage: NetworkMode = lost_replies) {
  in_vain(tab, outage, () => tab.click(button))
}
