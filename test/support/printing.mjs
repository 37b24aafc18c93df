// Types a heading, and says what each kind of printed page should have on it.
import { lettersOf } from "./pdf.mjs";

export const usualHeading = "What’s hiding in this maze?";
export const widestHeading = "W".repeat(60);

// Replaces the heading on Print, or that of the maze on Shelf that has this number.
export async function typeHeading(tab, text, number) {
  const field = `${number ? `#maze-${number}` : "main"} input[maxlength='60']`;
  await tab.see(field);
  await tab.run((selector) => document.querySelector(selector).select(), field);
  await tab.send("Input.insertText", { text });
  await tab.see(`${field}:not(:placeholder-shown)`);
}

export const bookletButtonText = (tab) =>
  tab.run(() => document.querySelector("#booklet button").textContent);

// What's on a page that was printed, in the form that the pages below have.
export const contentsOf = ({ things, letters }) => ({ things, letters });

const instructions =
  "Go in at one arrow and find your way out at the other. Color in your path, and a picture appears.";

const doors = ["entrance", "exit"];
const page = (things, ...words) => ({ things, letters: lettersOf(words.join("")) });

// Only a kept maze has a number.
export const mazePage = (heading, number) =>
  page(doors, heading, instructions, number ? `Maze ${number}` : "", "I found");

export const answerPage = (heading) => page(["route", ...doors], "The answer", heading);

export const spacerPage = page([], "The answers start on the next sheet.");

export const answersPage = (numbers) => page(
  numbers.flatMap(() => ["route", ...doors]),
  "The answers",
  ...numbers.map((number) => `Answer ${number}`),
);
