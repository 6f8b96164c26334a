import browser
import ../rules/colors { Picture }

// Draws a picture on a canvas, one pixel to each of its own. CSS does the enlarging.
pub view Pixels(picture: Picture, ...canvas) {
  var surface: HTMLCanvasElement? = none

  task paint {
    restart on picture, @surface

    // A new size wipes the canvas, so that has to reach it first.
    await next_draw()
    pen = @surface?.get_context("2d") else return
    image = ImageData(Uint8ClampedArray(colors.to_rgba(picture)), picture.width, picture.height)
    pen.put_image_data(image, 0, 0)
  }

  <canvas
    class="pixels"
    width={picture.width}
    height={picture.height}
    on.mount={@surface = element}
    ...
  ></canvas>
}
