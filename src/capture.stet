// How a recording was made.
import json { Json }
import ./analysis { Analysis, Speed, TolerancePercent }
import ./signal { SampleCount, SampleRate, Signal }
import ./tones { Rpm, Tone }

pub data Capture is Json {
  rpm: Rpm,
  rpm_tolerance_percent: TolerancePercent = 0.2,
  sample_rate: SampleRate,
  samples: SampleCount,
}

pub fn Capture.size_in_bytes(self) -> Size { @samples * signal.bytes_per_sample }

// This uses no port, so nothing else that's running can change what it finds.
pub fn Capture.analyze(self, tones: [Tone], bearing_tones: [Frozen<Tone>], bytes: [u8]) -> Analysis
    uses nothing {
  require bytes.size == @size_in_bytes()

  speed = Speed { rpm: @rpm, tolerance: @rpm_tolerance_percent }
  analysis.analyze(tones, speed, Signal.decode(@sample_rate, bytes), bearing_tones)
}
