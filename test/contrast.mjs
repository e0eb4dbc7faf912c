#!/usr/bin/env node
// Looks at the built page with forced colors, which a page test can't turn on.
import assert from "node:assert/strict";
import { ask, call, click, play, until } from "./chromium.mjs";

const saved = { climb: { shelf: "chair", sips: 8, throws: 2 }, has_steady_hand: true };
const setup = `localStorage.setItem("flip-the-bottle", '${JSON.stringify(saved)}')`;

async function setFlick(flick) {
  await ask(`{
    const slider = document.querySelector(".meter input");
    slider.value = ${flick};
    slider.dispatchEvent(new Event("input", { bubbles: true }));
  }`);
}

async function throwWith(flick) {
  await setFlick(flick);

  // Throw takes no press for a moment after a flight, which is longer if frames are slow.
  await until(`{
    const button = document.querySelector(".flick .primary");
    if (button.innerText === "Throw") button.click();
    button.innerText === "Skip ahead";
  }`);
  await click("Skip ahead");
}

async function setColors(forced, scheme) {
  const features = [
    { name: "forced-colors", value: forced },
    { name: "prefers-color-scheme", value: scheme },
  ];
  await call("Emulation.setEmulatedMedia", { features });
}

const boxes = selector => ask(`JSON.stringify([...document.querySelectorAll("${selector}")]
  .map(it => it.getBoundingClientRect()))`).then(JSON.parse);

// A picture of part of the page, as rows of [red, green, blue].
async function picture({ left, top, right, bottom }) {
  const [x, y] = [Math.round(left), Math.round(top)];
  const [width, height] = [Math.round(right) - x, Math.round(bottom) - y];
  await ask("document.getAnimations().forEach(it => it.finish())");
  const clip = { x, y, width, height, scale: 1 };
  const { data } = await call("Page.captureScreenshot", { clip });
  const bytes = await ask(`(async () => {
    const png = new Blob([Uint8Array.from(atob("${data}"), it => it.charCodeAt(0))]);
    const pen = new OffscreenCanvas(${width}, ${height}).getContext("2d");
    pen.drawImage(await createImageBitmap(png), 0, 0);
    return pen.getImageData(0, 0, ${width}, ${height}).data.join();
  })()`).then(text => text.split(",").map(Number));
  const pixel = at => bytes.slice(4 * at, 4 * at + 3);
  return Array.from({ length: height }, (_, row) =>
    Array.from({ length: width }, (_, column) => pixel(row * width + column)));
}

const differ = (one, other) => one.some((value, i) => Math.abs(value - other[i]) > 60);

// How many pixels in each column of this box stand out from the page's background.
async function ink(box) {
  const [[background]] = await picture({ left: 0, top: 0, right: 1, bottom: 1 });
  const rows = await picture(box);
  return rows[0].map((_, x) => rows.filter(row => differ(row[x], background)).length);
}

async function checkStairs() {
  const steps = [];
  for (const box of await boxes(".stairs i")) {
    const rows = await picture(box);
    assert((await ink(box)).every(count => count > 0), "every step shows");
    steps.push(rows[rows.length >> 1][rows[0].length >> 1]);
  }

  const reached = steps.map(middle => differ(middle, steps[7]));
  assert.deepEqual(reached, [true, true, false, false, false, false, false, false]);
}

async function checkMeter() {
  const [[bar], [scale]] = [await boxes(".meter input"), await boxes(".marks")];
  assert((await ink(bar)).slice(2, -2).every(count => count > 0), "the whole bar shows");

  // How tall the shape on the bar is, this many pixels to the right of a flick.
  const heights = await ink({ ...scale, top: bar.top + 2, bottom: bar.bottom - 2 });
  const height = (flick, right) => heights[Math.round((scale.width * flick) / 100) + right];
  assert(height(62, 0) > 10 && height(62, -7) < 8 && height(62, 6) < 8, "a star is at 62");
  assert(height(40, -3) === 0 && height(40, 1) > height(40, 8) + 4, "40 points to harder");
  assert(height(80, 2) === 0 && height(80, -2) > height(80, -9) + 4, "80 points to gentler");
}

async function checkKey() {
  const [chart] = await boxes(".chart");
  const drawn = (await picture(chart)).flat();
  const swatches = [];
  for (const box of await boxes(".legend span")) {
    const swatch = { ...box, right: box.left + 8 };
    const pixels = (await picture(swatch)).map(row => row[4]);
    const color = pixels.filter(it => differ(it, pixels[0])).at(1);
    assert(color && drawn.some(it => `${it}` === `${color}`), "the key has a color of the chart");
    swatches.push({ color, height: (await ink(swatch))[4] });
  }

  const [spin, spread] = swatches;
  assert(differ(spin.color, spread.color) && 2 * spin.height < spread.height, "a line and an area");
}

// Finds every part of the page that has no words, other than the kitchen, and lets each be hidden.
const findShapes = `{
  const sheet = new CSSStyleSheet();
  document.adoptedStyleSheets = [sheet];
  const shapes = [...document.querySelectorAll("main :not(canvas, svg *)")].flatMap((it, i) => {
    it.dataset.shape = i;
    const box = it.getBoundingClientRect();
    const name = it.cloneNode().outerHTML;
    const isBare = it.matches("svg") || (it.childElementCount === 0 && it.textContent === "");
    const parts = ["::before", "::after"].filter(at => getComputedStyle(it, at).content === '""');
    return (box.width < 2 || box.height < 2 ? [] : [...parts, ...(isBare ? [""] : [])])
      .map(part => ({ name: name + part, selector: "[data-shape='" + i + "']" + part }));
  });
  var hide = selector => sheet.replaceSync(selector + " { visibility: hidden !important }");
  JSON.stringify(shapes);
}`;

// How many columns of pixels change when this shape is hidden.
async function widthShown({ selector }, isChange) {
  const [box] = await boxes(selector.split("::")[0]);
  const shown = await picture(box);
  await ask(`hide("${selector}")`);
  const hidden = await picture(box);
  await ask(`hide("nothing")`);
  return shown[0].filter((_, x) => shown.some((row, y) => isChange(row[x], hidden[y][x]))).length;
}

// Whatever shows in ordinary colors, however faintly, has to show clearly in forced ones.
async function checkEveryShape() {
  await setColors("none", "light");
  const shapes = JSON.parse(await ask(findShapes));
  assert(shapes.length > 10, "the shapes were found");
  for (const shape of shapes) shape.width = await widthShown(shape, (a, b) => `${a}` !== `${b}`);

  const missing = new Set();
  await inHighContrast(async () => {
    for (const shape of shapes) {
      if (2 * (await widthShown(shape, differ)) < shape.width) missing.add(shape.name);
    }
  });
  assert.deepEqual([...missing], []);
}

async function inHighContrast(...checks) {
  for (const scheme of ["light", "dark"]) {
    await setColors("active", scheme);
    for (const check of checks) await check();
  }
}

await play(setup, async () => {
  const window = { width: 1366, height: 680, deviceScaleFactor: 1, mobile: false };
  await call("Emulation.setDeviceMetricsOverride", window);
  await until(`document.querySelectorAll(".stairs i").length === 8`);
  await checkEveryShape();
  await inHighContrast(checkStairs);

  await click("Practice");
  await click("floor");
  for (const flick of [62, 40, 80]) await throwWith(flick);

  // The needle is moved clear of the marks.
  await setFlick(10);
  await until(`document.querySelectorAll(".marks i").length === 3`);
  await checkEveryShape();
  await inHighContrast(checkMeter, checkKey);
});
