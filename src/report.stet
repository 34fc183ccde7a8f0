// What a batch comes to: the layers in its holes, and the samples to retest.
import json { Json }
import ./batch { Batch, Core, Stage, code_of }
import ./hole { Hole, SampleId, Span }
import ./layers { Limits }
import ./quality
import ./units { Depth, Percent }

pub type Reason = held | no_result

// `failed_control` is the code of a control that holds the sample.
pub data Retest {
  code: Text,
  hole: Text,
  from_cm: Depth,
  to_cm: Depth,
  reason: Reason,
  failed_control: Text?,
}

pub data LayerView { from_cm: Depth, to_cm: Depth, thickness_cm: Int, grade: Percent }
pub data HoleLayers { hole: Text, layers: List<LayerView> }
pub HoleLayers is Json

pub fn HoleLayers.new(name: Str, hole: Hole, limits: Limits) -> HoleLayers {
  views = layers.find(hole, limits).map(layer => {
    Span { from_cm, to_cm } = layer.span
    LayerView { from_cm, to_cm, thickness_cm: layer.span.length(), grade: layer.grade }
  })

  HoleLayers { hole: name, layers: views }
}

pub data Report {
  batch: Text,
  stage: Stage,
  limits: Limits,
  holes: List<HoleLayers>,
  retest: List<Retest>,
}

pub Report is Json

// `holes` are the batch's, with its passing results joined to them.
pub fn Report.new(name: Str, batch: Batch, holes: Map<Text, Hole>, limits: Limits) -> Report {
  Report {
    batch: name,
    stage: batch.stage,
    limits,
    holes: holes.map((hole_name, hole) => HoleLayers(hole_name, hole, limits)),
    retest: retests(name, batch),
  }
}

fn retests(name: Str, batch: Batch) -> List<Retest> {
  var found = List<Retest>()
  for index, sample in batch.samples {
    :core(Core { hole, span }) = sample.content else continue
    (reason, failed_control): (Reason, Text?) = match quality.verdict(batch.samples, index) {
      :passed(_) => continue
      :held(control) => (:held, code_of(SampleId { batch: name, index: control }))
      :no_result => (:no_result, none)
    }

    code = code_of(SampleId { batch: name, index })
    found.push(Retest {
      code,
      hole,
      from_cm: span.from_cm,
      to_cm: span.to_cm,
      reason,
      failed_control,
    })
  }

  found
}
