<color> = <plain_color> | currentcolor | light-dark( <color> , <color> ) | contrast-color( <color> )
  | color-mix( <space> , <share> , <share> )
  | [ rgb( | rgba( | hsl( | hsla( | hwb( | lab( | lch( | oklab( | oklch( ]
    from <color> <channel> <channel> <channel> [ / <channel> ]? );
<share> = <color> [ <unsigned> <percentage> ]? | <unsigned> <percentage> <color>;
<space> = in [ srgb | srgb-linear | display-p3 | lab | oklab | xyz
  | [ hsl | hwb | lch | oklch ] [ [ shorter | longer | increasing | decreasing ] hue ]? ];
<channel> = r | g | b | h | s | l | w | a | c | alpha | none | <number> | <percentage>
  | calc( <channel> [ [ + | - | * | / ] <channel> ]* );

<length> = 0 | <distance> | calc( <lengths> [ [ + | - ] <lengths> ]* );
<lengths> = [ <number> * ]? <distance> [ [ * | / ] <number> ]*;
<offset> = 0 | <distance> | <percentage> | calc( <offsets> [ [ + | - ] <offsets> ]* );
<offsets> = [ <number> * ]? [ <distance> | <percentage> ] [ [ * | / ] <number> ]*;
<width> = <unsigned> <length>;
<extent> = <unsigned> <offset>;
<amount> = <unsigned> [ <number> | <percentage> ];
<turn> = 0 | <angle>;

<side> = [ left | right ] || [ top | bottom ];
<point> = [ left | center | right ] || [ top | center | bottom ]
  | [ left | center | right | <offset> ] [ top | center | bottom | <offset> ]?;
<position> = <point> | [ left | right ] <offset> [ top | bottom ] <offset>;

<url> = <bare_url> | url( <string> );
<image> = none | <url>
  | [ linear-gradient( | repeating-linear-gradient( ]
    [ [ [ <turn> | to <side> ] || <space> ] , ]? <stops> )
  | [ radial-gradient( | repeating-radial-gradient( ]
    [ [ [ <shape> | <shape>? at <position> ] || <space> ] , ]? <stops> )
  | [ conic-gradient( | repeating-conic-gradient( ]
    [ [ [ from <turn> | [ from <turn> ]? at <position> ] || <space> ] , ]?
    [ <color> [ <turn> | <percentage> ]? [ <turn> | <percentage> ]? ]# )
  | [ -webkit-linear-gradient( | -webkit-repeating-linear-gradient( ]
    [ [ <turn> | <side> ] , ]? [ <color> <offset>? ]# )
  | [ -webkit-radial-gradient( | -webkit-repeating-radial-gradient( ] [ <point> , ]?
    [ [ [ circle | ellipse ] || [ <reach> | contain | cover ] ] , ]? [ <color> <offset>? ]# )
  | -webkit-gradient( [ linear , <old-point> , <old-point>
    | radial , <old-point> , <unsigned> <number> , <old-point> , <unsigned> <number> ]
    [ , [ from( | to( | color-stop( <amount> , ] <color> ) ]* );
<stop> = <color> <offset>? <offset>?;
<stops> = <stop> [ [ , <offset> ]? , <stop> ]*;
<reach> = closest-side | closest-corner | farthest-side | farthest-corner;
<shape> = circle || [ <reach> | <width> ] | ellipse || [ <reach> | <extent> <extent> ];
<old-point> = [ left | center | right | <amount> ] [ top | center | bottom | <amount> ];

<placement> = [ <point> | [ left | right ] <offset>? [ center | [ top | bottom ] <offset>? ]
    | [ top | bottom ] <offset>? [ center | [ left | right ] <offset>? ]
    | center [ left | right | top | bottom ] <offset> ]
  [ / [ cover | contain | [ auto | <extent> ] [ auto | <extent> ]? ] ]?;
<tiling> = repeat-x | repeat-y
  | [ repeat | no-repeat | space | round ] [ repeat | no-repeat | space | round ]?;
<box> = border-box | padding-box | content-box;
<attachment> = scroll | fixed | local;

background = [ [ <image> || <placement> || <tiling> || <attachment> || <box> <box>? ] , ]*
  [ <image> || <placement> || <tiling> || <attachment> || <box> <box>? || <color> ];
mask = [ <image> || <point> [ / [ cover | contain | <extent> <extent>? ] ]? || <tiling>
  || <box> <box>? || [ add | subtract | intersect | exclude ] ]#;
background-image mask-image = <image>#;
border-image-source list-style-image content = <image>;
border-image = <image> || <amount> <amount>? <amount>? <amount>? fill? [ / [ <extent> | <amount> ] ]?
  || [ stretch | repeat | round | space ];

<line-width> = <width> | thin | medium | thick;
<line-style> = none | dotted | dashed | solid | double | groove | ridge | inset | outset;

border border-top border-right border-bottom border-left column-rule
border-block border-block-start border-block-end border-inline border-inline-start border-inline-end
  = <line-width> || [ <line-style> | hidden ] || <color>;
outline = <line-width> || [ <line-style> | auto ] || <color>;
text-stroke = <line-width> || <color>;
border-color = <color> <color>? <color>? <color>?;
border-block-color border-inline-color = <color> <color>?;
scrollbar-color = <color> <color>;
caret = <color>;
fill stroke = <url>? <color>;
text-decoration = [ none | underline || overline || line-through ]
  || [ solid | double | dotted | dashed | wavy ] || [ auto | from-font | <offset> ] || <color>;
text-emphasis = <color>
  || [ none | <string> | [ filled | open ] || [ dot | circle | double-circle | triangle | sesame ] ];

<blur> = <length> <length> <width>?;
<shadow> = <blur> <color>? | <color> <blur>;
<spread> = <length> <length> [ <width> <length>? ]?;

text-shadow = <shadow>#;
box-shadow = [ <spread> [ inset || <color> ]? | [ inset || <color> ] <spread>
  | inset <spread> <color> | <color> <spread> inset ]#;
filter backdrop-filter = [ <url> | drop-shadow( <shadow> ) | blur( <width> ) | hue-rotate( <turn> )
  | [ brightness( | contrast( | grayscale( | invert( | opacity( | saturate( | sepia( ] <amount> ) ]*;
