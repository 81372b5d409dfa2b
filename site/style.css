@import "stet/look";

@palette { color: #e0b35c; gray: warm }

:root {
  --font-size: 15px;
  --font-heading: "Iowan Old Style", "Palatino Linotype", Palatino, Georgia, "Liberation Serif", serif;
  --stage-height: clamp(300px, 100vh - 420px, 400px);
}

main {
  display: grid;
  grid-template-columns: minmax(0, 1fr);
  gap: 14px;
  max-width: 1180px;
  margin: 0 auto;
  padding: 14px 20px 48px;
}
