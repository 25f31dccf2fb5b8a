// Rounds as the first version of the page stored them. They have every frame and every symmetry, and
// both joined and unjoined knots.
import { readFile } from "node:fs/promises"

const file = new URL("../../site/src/rules/kept/ornaments.jsonl", import.meta.url)

export const sampleRounds = (await readFile(file, "utf8")).trim().split("\n")
