// The warning beside "Save visit" that the visit isn't dated today.
import locale
import tab as browser_tab
import time { Date }
import ../../src/policy
import ./words { short_date }

// `today` stands still while there's no signal, so this then goes by the device's clock.
pub view DateNotice(day: Date?, today: Date) {
  live policy = Server.policy.current()
  var device_today: Date? = none

  task follow_device_clock {
    run while not browser_tab.online

    loop {
      @device_today = locale.local_date(Clock.now(), @policy?.time_zone else "")
      await sleep(10s)
    }
  }

  now = if browser_tab.online { today } else { max(today, @device_today else today) }

  <div role="status">
    if day is some(dated) and dated != now {
      <strong class="old-date warning">
        "This visit is dated {short_date(dated, now)}, not today."
      </strong>
    }
  </div>
}
