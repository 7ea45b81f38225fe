@import "stet/look";
@import "./styles/frame.css";
@import "./styles/netting.css";
@import "./styles/panels.css";
@import "./styles/seams.css";
@import "./styles/sheet.css";

@palette { color: #0b6470 }
