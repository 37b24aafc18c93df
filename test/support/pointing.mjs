// Presses the mouse and the touch screen for real, and finds where to press. A spot is an `x` and a
// `y` in the window.

const mouse = (event) => (tab, spot, clickCount = event.clickCount) =>
  tab.send("Input.dispatchMouseEvent", { ...event, clickCount, ...spot });

export const press = mouse({ type: "mousePressed", button: "left", buttons: 1, clickCount: 1 });
export const drag = mouse({ type: "mouseMoved", button: "left", buttons: 1 });
export const release = mouse({ type: "mouseReleased", button: "left", buttons: 0, clickCount: 1 });
export const hover = mouse({ type: "mouseMoved", buttons: 0 });

// `clickCount` is 2 for the second half of a double click.
export async function click(tab, spot, clickCount) {
  await press(tab, spot, clickCount);
  await release(tab, spot, clickCount);
}

export async function tap(tab, spot) {
  await tab.send("Input.dispatchTouchEvent", { type: "touchStart", touchPoints: [spot] });
  await tab.send("Input.dispatchTouchEvent", { type: "touchEnd", touchPoints: [] });
}

export const middleOf = (tab, selector) => tab.run((wanted) => {
  const { x, y, width, height } = document.querySelector(wanted).getBoundingClientRect();
  return { x: x + width / 2, y: y + height / 2 };
}, selector);

// `cell` is a column and a row of the board or of a maze.
export const middleOfCell = (tab, svg, cell) => tab.run(([selector, [column, row]]) => {
  const onScreen = document.querySelector(selector).getScreenCTM();
  const { x, y } = new DOMPoint(column + 0.5, row + 0.5).matrixTransform(onScreen);
  return { x, y };
}, [svg, cell]);
