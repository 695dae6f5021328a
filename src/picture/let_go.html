<style>
.swing { animation: swing linear infinite }
.sway { animation: sway linear infinite }
.stretch { animation: stretch linear infinite }
.marker { animation: marker linear infinite }
.glow { animation: glow linear infinite }
</style>
