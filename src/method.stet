// The chemist's method, which is all that decides what's measured in a scan.
import ./peaks { DipLimit, Outcome }
import ./scans { Scan }
import ./spikes { SpikeLimit }
import ./windows { Window, Windows }

// With no `spike_limit`, every reading is measured as it was fetched.
pub data Method { windows: Windows, dip_limit: DipLimit, spike_limit: SpikeLimit? }

// What was made of one window. Spikes are only counted in a window that was measured.
pub data Assessment { window: Window, outcome: Outcome, spikes_replaced: Size }

// Replaces the scan's spikes, if the method says to, and then measures each window in order.
pub fn Method.assess(self, fetched: Scan) -> List<Assessment> {
  replaced = @spike_limit.map(limit => spikes.replaced(fetched, limit))
  cleaned = replaced else fetched
  @windows.all.map(window => {
    outcome = peaks.measure(cleaned, window, @dip_limit, @spike_limit)
    spikes_replaced = if @spike_limit is some(limit) and outcome is :peak(_) | :no_peak {
      spikes.count_in(fetched, window, limit)
    } else {
      0
    }

    Assessment { window, outcome, spikes_replaced }
  })
}
