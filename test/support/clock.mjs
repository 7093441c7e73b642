// This runs in the page, before its own code. Its frames, timers and CSS animations then move
// together, and only in `clock.wait`, so a check sees the same thing however busy the machine is.
export function installClock() {
  const frameMillis = 20;
  const realTimeout = window.setTimeout.bind(window);
  const realFrame = window.requestAnimationFrame.bind(window);
  const start = Date.now();
  const pending = new Map();
  let now = 0;
  let lastId = 0;

  window.setTimeout = (callback, millis = 0) => {
    pending.set(++lastId, { callback, due: now + millis });
    return lastId;
  };
  window.requestAnimationFrame = (callback) => setTimeout(() => callback(now));
  window.clearTimeout = window.cancelAnimationFrame = (id) => pending.delete(id);
  performance.now = () => now;
  Date.now = () => start + now;

  window.clock = {
    async wait(millis) {
      for (const end = now + millis; now < end; ) {
        now += frameMillis;
        for (const animation of document.getAnimations()) animation.currentTime += frameMillis;
        for (const [id, { callback, due }] of [...pending]) {
          if (due <= now && pending.delete(id)) callback();
        }

        // This lets the page finish what the frame began.
        await scheduler.postTask(() => {});
      }
    },

    // Lets the browser lay the page out and tell it what has moved, and lets the page answer.
    async settle() {
      for (let round = 0; round < 3; round++) {
        await new Promise(realFrame);
        await this.wait(frameMillis);
      }
    },

    // Waits for the browser, while the page's time stands still.
    async until(isDone) {
      for (let tries = 0; !isDone(); tries++) {
        if (tries === 3000) throw new Error(`This never came true: ${isDone}`);
        await new Promise((resolve) => realTimeout(resolve, 20));
      }
    },
  };
}
