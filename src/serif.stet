// How wide Liberation Serif 1.07 sets each of its characters.
import unicode

pub type Face = regular | bold | italic

// The most that a text can take, in ems. A character that the font lacks counts as `usual` for each
// column that it would take on a terminal.
pub fn width(text: Str, face: Face, usual: F64) -> F64 {
  widths = match face {
    :regular => regular
    :bold => bold
    :italic => italic
  }

  var total = 0.0
  for character in text.chars {
    total += widths.get(character) else (usual * F64(unicode.char_width(character)))
  }

  total
}

fn in_ems(rows: [(Int, Text)]) -> Map<Char, F64> {
  var widths = Map<Char, F64>()
  for (hundredths, characters) in rows {
    for character in characters.chars { widths[character] = F64(hundredths) / 100 }
  }

  widths
}

// Each row has a width in hundredths of an em. That's a character's advance in the font's file,
// plus the most that kerning ever adds after it, rounded up to a twentieth.
const regular = in_ems([
  (20, "'\u{2044}\u{2215}"),
  (25, " ,.|\u{a0}¦·′∙"),
  (30, "/:;\\ijltª²³¹ìíîïĩīĭįıĵĺļłţŧſț\u{37e}\u{387}ΐίιϊіїј∫"),
  (35, "!()-I[]`¡¨\u{ad}´¸ºÌÍÎÏĨĪĬĮİŀŕŗřˆˇˉ˘˙˚˛˜\u{2dd}΄΅ΙΪІЇ‐‑‘’‚‛‹›‾ⁿ\u{f004}\u{f005}"),
  (40, "Jfrs°ĴśŝşšșςЈѕґ•▪▫◦"),
  (45, "\"?acez¿àáâãäåçèéêëāăąćĉċčēĕėęěľťźżžǻΊέγεζξτχгзэѐёѓє“”„\u{2033}"),
  (50, "#$*0123456789^_bdghknopquvxy\{}¢£¤¥§«¯¶»ßðñòóôõöøùúûüýþÿđĝğġģĥħķĸńņňŋōŏőũūŭůűųŷƒǿΰδθ"),
  (50, "λνορυϋόύавеклстхьяђћќҐỳ–‗†‡₣₤€ℓ↑↓↕↨∂◊♪"),
  (55, "~±÷άήαβηκμπσЗбдийнопруцчъѝўџ√≈≠≤≥♠♦"),
  (60, "+<=>FPS¬µ×ÞĳŚŜŞŠȘΡΣφЃЅБРЬ‼−≡⌐♥\u{f001}\u{f002}ﬁﬂ"),
  (65, "ELTZÈÉÊËďĒĔĖĘĚĹĻĽĿŁŉŢŤŦŹŻŽȚΓΔΕΖΞΤψЀЁГЕТЧмф℮∆⌂⌠⌡■□○●◘◙"),
  (70, "BCRÇæĆĈĊČŔŖŘǽΈΒωώЄЌВКЛСЭЯы♣"),
  (75, "ADGHKNOQUVXYw¼½¾ÀÁÂÃÄÅÐÑÒÓÔÕÖØÙÚÛÜÝĀĂĄĎĐĜĞĠĢĤĦĲĶŃŅŇŊŌŎŐœŨŪŬŮŰŲŵŶŸǺǾΆΌΏΑΗΘΚΛΝΟΠΥΦΧΨΩΫ"),
  (75, "ЋЍЎЏАДИЙНОПУХЦЪжюљњẁẃẅỲ⅛⅜⅝⅞∑∞∩─│┌┐└┘├┤┬┴┼═║╒╓╔╕╖╗╘╙╚╛╜╝╞╟╠╡╢╣╤╥╦╧╨╩╪╫╬▀▄█▌▐░▒▓♀♂♫♬"),
  (80, "&m©®Ђшщ\u{2126}"),
  (85, "%ΉΎФ℅∏"),
  (90, "MÆŒǼΜЉЊЖМЫ"),
  (95, "@WŴẀẂẄ☼"),
  (100, "—―…‰₧№™←→↔∟▬▲►▼◄"),
  (105, "ШЩЮ☺"),
  (110, "☻"),
])

const bold = in_ems([
  (20, "\u{2044}\u{2215}"),
  (25, " ,.|\u{a0}¦·∙"),
  (30, "'/\\ilª²³¹ìíîïĩīĭįıĺļłſії′∫"),
  (35, "!()-:;[]`jt¡¨\u{ad}´¸ºĵţŧțˆˇˉ˘˙˚˛˜\u{2dd}\u{37e}΄΅\u{387}ΐίιϊј‐‑‘’‚‛‹›‾ⁿ\u{f005}"),
  (40, "Ifs\{}°ÌÍÎÏĨĪĬĮİŀśŝşšșΙΪІЇѕґ•ℓ▪▫◦"),
  (45, "cezçèéêëćĉċčēĕėęěŕŗřźżžέεζνξςзэѐёє"),
  (50, "#$*0123456789?J_agorvxy¢£¤¥§«¯»¿àáâãäåðòóôõöøýÿāăąĝğġģĴľōŏőŷƒǻǿγλοτχόЈбгесхѓỳ–‗“”„†‡"),
  (50, "₣₤€↑↓↕↨∂◊♪"),
  (55, "~±¶÷ťΊΰβδθπρσυϋύЗадотуьяђўҐ√≈≠≤≥♠♦"),
  (60, "\"+<=>S^bdhknpqu¬µ×ßñùúûüþđĥħĳķĸńņňŋŚŜŞŠũūŭůűųȘάήαηκμЅвийклнпрцчъћќѝџ\u{2033}−≡⌐♥\u{f001}"),
  (60, "\u{f002}ﬁﬂ"),
  (65, "FPÞΔΡφЃР‼℮∆⌂⌠⌡■□○●◘◙"),
  (70, "BELTZÈÉÊËĒĔĖĘĚĹĻĽĿŁŢŤŦŹŻŽȚΒΕΖΞΣψЀЁЄБВГЕТЬЭмф♣"),
  (75, "ACDNRUVXYw©®¼½¾ÀÁÂÃÄÅÇÐÑÙÚÛÜÝæĀĂĄĆĈĊČĎďĐŃŅŇŉœŔŖŘŨŪŬŮŰŲŵŶŸǺǽΆΑΓΛΝΤΧωώЌЎАДКЛСУХЧЯжẁẃẅỲ"),
  (75, "⅛⅜⅝⅞∑∞∩─│┌┐└┘├┤┬┴┼═║╒╓╔╕╖╗╘╙╚╛╜╝╞╟╠╡╢╣╤╥╦╧╨╩╪╫╬▀▄█▌▐░▒▓♀♂♫♬"),
  (80, "GHKOQÒÓÔÕÖØĜĞĠĢĤĦĶŊŌŎŐǾΈΌΗΘΚΟΠΥΨΫЂЋЍЏИЙНОПЦЪыюљњ\u{2126}"),
  (85, "&mĲΏΦΩшщ℅∏"),
  (90, "Ф"),
  (95, "@MΉΎΜ☼"),
  (100, "%WÆŒŴǼЖМЫẀẂẄ—―…‰₧™←→↔∟▬▲►▼◄"),
  (105, "ЉЊ№☺"),
  (110, "Ш☻"),
  (115, "ЩЮ"),
])

const italic = in_ems([
  (20, "\u{2044}\u{2215}"),
  (25, " ',.\u{a0}·′∙"),
  (30, "/\\ijlt|¦ª²³¹ìíîïĩīĭįıĵĺļłţŧſțΐίιϊіїј∫"),
  (
    35,
    "!()-:;I`¨\u{ad}´¸ºÌÍÎÏĨĪĬĮİŀˆˇˉ˘˙˚˛˜\u{2dd}\u{37e}΄΅\u{387}ΙΪІЇґ‐‑‘’‚‛‹›‾ⁿ\u{f004}\u{f005}",
  ),
  (40, "[]fsz\{}¡°ľŕŗřśŝşšťźżžșέγετгзѓѕ•▪▫◦"),
  (45, "\"J^cekrvxyçèéêëýÿćĉċčēĕėęěĴķĸŷΊζλνξςχЈвесухэѐёєỳ\u{2033}ℓ"),
  (50, "#$*0123456789?S_abdghnopqu¢£¤¥§«¯»¿ßàáâãäåðñòóôõöøùúûüþāăąđĝğġģĥħńņňŋōŏőŚŜŞŠũūŭůűųƒǻ"),
  (50, "ǿȘήΰβδηθκορσυϋόύЅаийклнопрчьяђћќўџҐ–‗†‡₣₤€↑↓↕↨∂◊♪\u{f001}\u{f002}ﬁﬂ"),
  (55, "~±¶÷ĳάαμπЗбдцъ√≈≠≤≥♠♦"),
  (60, "LTYZµÝĹĻĽĿŁŉŢŤŦŶŸŹŻŽȚΔΖΣΥΫφЃГТЬѝỲ“”„‼♥"),
  (65, "ABEFPRVXÀÁÂÃÄÅÈÉÊËÞĀĂĄďĒĔĖĘĚŔŖŘǺΆΑΒΓΕΛΞΡΤΧψЀЁАБВДЕРХм℮∆⌂⌠⌡│■□○●◘◙"),
  (70, "+<=>CKNw¬ÇÑ×æĆĈĊČĶŃŅŇŊœŵǽΈΎΚΝώЄЌЎКЛСУЧЪЭЯыљẁẃẅ−≡⌐♣"),
  (75, "DGHOQUm¼½¾ÐÒÓÔÕÖØÙÚÛÜĎĐĜĞĠĢĤĦĲŌŎŐŨŪŬŮŰŲǾΌΏΗΘΟΠΨΩωЍЏИЙНОПЦтфюњ⅛⅜⅝⅞∑∞∩─┌┐└┘├┤┬┴┼═║╒╓╔╕"),
  (75, "╖╗╘╙╚╛╜╝╞╟╠╡╢╣╤╥╦╧╨╩╪╫╬▀▄█▌▐░▒▓♀♂♫♬"),
  (80, "&©®ΉΦЂЋшщ\u{2126}"),
  (85, "%MWŴΜМФẀẂẄ℅∏"),
  (90, "ÆǼЫ—…"),
  (95, "@ŒЉЊЖж№☼"),
  (100, "―‰₧™←→↔∟▬▲►▼◄"),
  (105, "ШЩЮ☺"),
  (110, "☻"),
])
