// Takes pictures of a tab, and has it decode them, since Node can't.

export async function photograph(tab, clip) {
  return (await tab.send("Page.captureScreenshot", { clip: { ...clip, scale: 1 } })).data
}

// This runs in the browser.
async function decode(base64) {
  const image = Object.assign(new Image(), { src: `data:image/png;base64,${base64}` })
  await image.decode()
  const pen = new OffscreenCanvas(image.width, image.height).getContext("2d")
  pen.drawImage(image, 0, 0)
  return pen.getImageData(0, 0, image.width, image.height)
}

// Runs `measure` in the browser. It gets a list with each picture's ImageData, and then the values.
export function measurePictures(tab, pictures, measure, ...values) {
  const code = `async (pictures, ...values) => (${measure})(await Promise.all(pictures.map(${decode})), ...values)`
  return tab.run(code, pictures, ...values)
}
