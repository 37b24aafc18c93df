// Prints a tab to a PDF, and reads back what's on each page.
import { inflateSync } from "node:zlib";

// In inches. Both mazes would fit on the long one, so only the page break keeps them apart there.
export const papers = { a4: [8.27, 11.69], letter: [8.5, 11], a5: [5.83, 8.27], long: [8.5, 30] };

// The colors of the route and of the two arrows, from site/style.css.
const colors = { route: "ff9a57", entrance: "157f55", exit: "2f62d8" };

const objectOf = (pdf, id) => pdf.slice(pdf.indexOf(`\n${id} 0 obj`));

function streamOf(pdf, id) {
  const object = objectOf(pdf, id);
  const packed = object.slice(object.indexOf("stream\n") + 7, object.indexOf("endstream"));
  return inflateSync(Buffer.from(packed, "latin1")).toString("latin1");
}

// In the order that they're drawn. A route is a line and then a picture, and is only listed once.
function thingsOn(commands) {
  const hex = (share) => Math.round(share * 255).toString(16).padStart(2, "0");
  return [...commands.matchAll(/([\d.]+) ([\d.]+) ([\d.]+) rg/gi)]
    .map((color) => color.slice(1).map(hex).join(""))
    .flatMap((used) => Object.keys(colors).filter((thing) => colors[thing] === used))
    .filter((thing, i, things) => thing !== things[i - 1]);
}

// The text that each of a font's glyphs stands for.
function alphabetOf(pdf, font) {
  const table = streamOf(pdf, objectOf(pdf, font).match(/\/ToUnicode (\d+)/)[1]);
  const alphabet = new Map();
  const rows = table.slice(table.indexOf("endcodespacerange"));
  for (const [, first, last, code] of rows.matchAll(/^<(\w+)> (?:<(\w+)> )?<(\w+)>$/gm)) {
    const [from, to] = [first, last ?? first].map((hex) => parseInt(hex, 16));
    for (let glyph = from; glyph <= to; glyph++) {
      const units = code.match(/..../g).map((unit) => parseInt(unit, 16) + glyph - from);
      alphabet.set(glyph, String.fromCharCode(...units));
    }
  }

  return alphabet;
}

// Spaces are left out, since they depend on where the lines break.
export const lettersOf = (text) => text.normalize("NFKC").replace(/\s/g, "");

function lettersOn(commands, pdf) {
  let alphabet, text = "";
  for (const [, font, glyphs] of commands.matchAll(/\/F(\d+) \S+ Tf|<(\w+)> Tj/g)) {
    if (font) alphabet = alphabetOf(pdf, font);
    for (const glyph of glyphs?.match(/.{2,4}/g) ?? []) text += alphabet.get(parseInt(glyph, 16));
  }

  return lettersOf(text);
}

// In millimeters, with its arrows. A roomy maze is 44 units wide, at 300 dots to the inch.
function mazeWidthOn(commands) {
  const drawing = commands.slice(0, Math.max(commands.indexOf("/Figure"), 0));
  const dotsPerUnit = [...drawing.matchAll(/(\S+) 0 0 \S+ \S+ \S+ cm/g)].at(-1)?.[1] ?? 0;
  return dotsPerUnit * 44 / 300 * 25.4;
}

// `margin` is in CSS, and stands for one that's chosen in the printer's dialog.
export async function print(tab, [paperWidth, paperHeight], { scale = 1, margin } = {}) {
  await tab.run((chosen) => {
    const sheet = new CSSStyleSheet();
    if (chosen) sheet.replaceSync(`@page { margin: ${chosen} }`);
    document.adoptedStyleSheets = [sheet];
  }, margin);

  const { data } = await tab.send("Page.printToPDF", { paperWidth, paperHeight, scale });
  const pdf = Buffer.from(data, "base64").toString("latin1");
  return [...pdf.matchAll(/\/Type \/Page\b.*?\/Contents (\d+) 0 R/gs)].map(([, id]) => {
    const commands = streamOf(pdf, id);
    return {
      commands,
      things: thingsOn(commands),
      letters: lettersOn(commands, pdf),
      mazeWidth: mazeWidthOn(commands),
    };
  });
}
