// Soft rings and dots, which mark things on the ground.
import gpu
import graphics { RenderPass }
import shading { Quad, Rgba, Vec2, smoothstep }
import ./sky { Sky }

// A ring with no radius is a dot. It's solid for `width` each way, and then fades out over `blur`.
pub data Ring { at: Vec2, color: Rgba, radius: F32 = 0, width: F32 = 0, blur: F32 = 0 }

pub fn draw(edit pass: RenderPass, rings: [Ring], sky: Sky) {
  pass.draw_quads(
    gpu.Buffer.of(rings),
    :alpha,
    ring => ring.quad(sky),
    (pixel, ring) => ring.color_at(pixel.position_2d(), sky),
  )
}

pub fn Ring.quad(self, sky: Sky) -> Quad { Quad.square(@at, @radius + @width + @blur + sky.pixel) }

pub fn Ring.color_at(self, at: Vec2, sky: Sky) -> Rgba {
  outside = ((at - @at).length() - @radius).abs() - @width
  @color.rgb().with_alpha(@color.a * smoothstep(@blur + sky.pixel * 0.7, sky.pixel * -0.7, outside))
}
