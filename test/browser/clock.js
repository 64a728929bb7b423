// This runs before the page does, so that the page gets only the frames that a test gives it.
{
  const waiting = new Map();
  let lastId = 0;

  window.requestAnimationFrame = (callback) => {
    waiting.set(++lastId, callback);
    return lastId;
  };

  window.cancelAnimationFrame = (id) => waiting.delete(id);

  window.runFrame = (time) => {
    const callbacks = [...waiting.values()];
    waiting.clear();
    for (const callback of callbacks) callback(time);
  };
}
