// Listens to the page. The function that this returns gives the pitch of each tone that has begun
// since it was last called. A clack is three tones.
export async function listen(tab) {
  await tab.run(() => {
    window.pitches = [];
    const { start } = OscillatorNode.prototype;
    OscillatorNode.prototype.start = function (when) {
      pitches.push(this.frequency.value);
      start.call(this, when);
    };
  });
  return () => tab.run(() => pitches.splice(0));
}
