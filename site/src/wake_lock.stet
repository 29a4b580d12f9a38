// Keeps the screen from dimming, where the browser can and will.
import browser

var lock: WakeLockSentinel? = none

// The calls take turns, so a lock that's granted late is still let go.
pub action set(is_wanted: Bool) {
  queue if running

  if @lock.take() is some(held) {
    await held.release() catch _ {}
  }

  if is_wanted and navigator.supports("wakeLock") {
    @lock = await navigator.wake_lock.request(type: :screen) catch _ { return }
  }
}
